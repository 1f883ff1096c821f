// Moves a color along its ramp until it stands out from the colors that it touches.
import ./contrast { Ratio }
import ./ramp { Level, Ramp, darkest }
import ./rgb { Rgb }

pub spec fn stands_out(color: Rgb, others: [Rgb], least: Ratio) -> Bool {
  every other in others { contrast.ratio(color, other) >= least }
}

// Returns the level nearest to `wished` that has the `least` contrast with all of `others`. If no
// level has, it returns the one whose weakest pairing is strongest.
pub fn fit(ramp: Ramp, wished: Level, others: [Rgb], least: Ratio) -> Level {
  claim every level in 0..=darkest {
    if stands_out(ramp.shades[level], others, least) {
      stands_out(ramp.shades[result], others, least)
        and (result - wished).abs() <= (level - wished).abs()
    }
  }

  claim stands_out(ramp.shades[result], others, least) or every level in 0..=darkest {
    weakest_ratio(ramp.shades[level], others) <= weakest_ratio(ramp.shades[result], others)
  }

  var best = wished
  var best_score = score(ramp.shades[wished], others, least)
  if best_score == least { return wished }

  for level in 0..=darkest {
    invariant best_score == score(ramp.shades[best], others, least)
    invariant every tried in 0..level {
      tried_score = score(ramp.shades[tried], others, least)
      tried_score < best_score
        or (tried_score == best_score and (best - wished).abs() <= (tried - wished).abs())
    }

    found = score(ramp.shades[level], others, least)
    is_nearer = (level - wished).abs() < (best - wished).abs()
    if found > best_score or (found == best_score and is_nearer) {
      (best, best_score) = (level, found)
    }
  }

  best
}

// Contrast beyond what's asked for earns nothing, so all the shades that pass are tied.
fn score(color: Rgb, others: [Rgb], least: Ratio) -> Ratio {
  claim (result == least) == stands_out(color, others, least)

  min(weakest_ratio(color, others), least)
}

fn weakest_ratio(color: Rgb, others: [Rgb]) -> Ratio {
  claim every other in others { result <= contrast.ratio(color, other) }
  claim result == contrast.greatest
    or any other in others { result == contrast.ratio(color, other) }

  var weakest: Ratio = contrast.greatest
  for other in others { weakest = min(weakest, contrast.ratio(color, other)) }
  weakest
}
