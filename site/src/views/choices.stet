// The three choices that everything else comes from.
import ../contrast
import ../design { Target }
import ../ramp { Warmth }
import ../rgb { Rgb }
import ../studio
import ./color_field { ColorField }

table Starter | title: Str  | color: Rgb {
  iris        | "Iris"      | Rgb(0x5b4bd6)
  sky         | "Sky"       | Rgb(0x1d8cf0)
  pine        | "Pine"      | Rgb(0x0f766e)
  sunflower   | "Sunflower" | Rgb(0xffc61a)
  ember       | "Ember"     | Rgb(0xe8590c)
  berry       | "Berry"     | Rgb(0xc2256b)
}

table Standard | title: Str   | target: Target {
  large        | "Large text" | 300
  aa           | "AA"         | 450
  aaa          | "AAA"        | 700
}

pub view Choices() {
  <section class="choices" aria-label="Choices">
    <BrandChoice/>
    <WarmthChoice/>
    <TargetChoice/>
  </section>
}

view BrandChoice() {
  <div class="choice">
    <header><h2>"Brand color"</h2></header>
    <div class="controls">
      <ColorField
        label="Brand color"
        color={studio.current.brand}
        on.pick={studio.set_brand(value)}
        on.finish={studio.end_step()}
        on.cancel={studio.cancel_step()}
      />
      <div class="starters">
        for starter in Starter.all {
          <button
            class="plain"
            aria-label={starter.title}
            aria-pressed={starter.color == studio.current.brand}
            data-tip={starter.title}
            style.background-color="{starter.color.css()}"
            on.click={
              studio.set_brand(starter.color)
              studio.end_step()
            }
          ></button>
        }
      </div>
    </div>
  </div>
}

view WarmthChoice() {
  <div class="choice">
    <header><h2>"Warmth of gray"</h2><output>{warmth_text(studio.current.warmth)}</output></header>
    <div class="controls">
      <input
        type="range"
        class="warmth"
        aria-label="Warmth of gray"
        aria-valuetext={warmth_text(studio.current.warmth)}
        min="-100"
        max="100"
        step="5"
        value={studio.current.warmth}
        on.input={studio.set_warmth(value)}
        on.change={studio.end_step()}
      />
    </div>
  </div>
}

view TargetChoice() {
  live ratio = contrast.target_text(studio.current.target)

  <div class="choice">
    <header><h2>"Contrast target"</h2><output>"{@ratio}:1"</output></header>
    <div class="controls">
      <input
        type="range"
        aria-label="Contrast target"
        aria-valuetext="{@ratio} to 1"
        min="300"
        max="2100"
        step="10"
        value={studio.current.target}
        on.input={studio.set_target(value)}
        on.change={studio.end_step()}
      />
      <div class="segmented" role="group" aria-label="WCAG levels">
        for standard in Standard.all {
          <button
            class="small"
            aria-pressed={standard.target == studio.current.target}
            on.click={
              studio.set_target(standard.target)
              studio.end_step()
            }
          >
            {standard.title}
          </button>
        }
      </div>
    </div>
  </div>
}

fn warmth_text(warmth: Warmth) -> Text {
  if warmth == 0 { "Neutral" } else if warmth > 0 { "{warmth}% warm" } else { "{-warmth}% cool" }
}
