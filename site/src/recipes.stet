// Where each role would go if contrast didn't matter. This is all a matter of taste, and
// theme.stet keeps its rules whatever the levels here are.
import ./contrast
import ./design { Design, Mode, Target }
import ./families { Family, Ramps }
import ./fitting { fit }
import ./ramp { Level, Ramp, darkest, level_of }
import ./rgb { Rgb, white }
import ./roles { Role, SurfaceId }
import ./surfaces { OwnSurface }
import ./swatch { Swatch, Swatches, Wish, tone_of }

// Each pair of numbers is for a role on a light surface, and then on a dark one.
type Recipe =
  | shade(Family, Level, Level)
  | offset(Role, Int, Int)  // So many levels darker than another role.
  | highlight(Family, Role, Int, Int)  // The same, but in a color of its own.
  | like(Role, Level, Level)  // A shade of another role's ramp, or the pin behind it if that suits.
  | brand_fill
  | button_state(Int)  // So many levels from the button.
  | own_fill(SurfaceId)
  | own_ink(SurfaceId, Level, Level)  // Like the pin that it follows, or else a shade of its own.

table recipe(role: Role) -> Recipe {
  :page                    => :shade(:gray, 7, 182)
  :text                    => :shade(:gray, 178, 12)
  :muted_text              => :shade(:gray, 112, 74)
  :card                    => :offset(:page, -6, -10)
  :table_header            => :offset(:card, 7, -7)
  :selected_row            => :highlight(:brand, :card, 12, -13)
  :border                  => :offset(:card, 24, -19)
  :card_text               => :like(:text, 178, 12)
  :card_muted_text         => :like(:muted_text, 112, 74)
  :table_header_text       => :like(:card_muted_text, 112, 74)
  :selected_row_text       => :like(:card_text, 178, 12)
  :selected_row_muted_text => :like(:card_muted_text, 112, 74)
  :sidebar                 => :offset(:page, 8, 5)
  :sidebar_text            => :like(:text, 140, 54)
  :current_item            => :highlight(:brand, :sidebar, 17, -32)
  :current_item_text       => :shade(:brand, 156, 22)
  :button                  => :brand_fill
  :button_text             => :shade(:brand, 186, 0)
  :hovered_button          => :button_state(11)
  :hovered_button_text     => :like(:button_text, 186, 0)
  :pressed_button          => :button_state(22)
  :pressed_button_text     => :like(:button_text, 186, 0)
  :button_edge             => :offset(:button, 0, 0)
  :field                   => :offset(:card, -2, 7)
  :field_edge              => :shade(:gray, 76, 124)
  :field_text              => :like(:text, 178, 12)
  :placeholder             => :like(:muted_text, 92, 96)
  :success                 => :highlight(:green, :card, 17, -20)
  :success_text            => :shade(:green, 120, 52)
  :warning                 => :highlight(:amber, :card, 19, -22)
  :warning_text            => :shade(:amber, 118, 44)
  :danger                  => :highlight(:red, :card, 17, -18)
  :danger_text             => :shade(:red, 108, 58)
  :card_success_text       => :shade(:green, 120, 52)
  :card_danger_text        => :shade(:red, 108, 58)
  :link                    => :shade(:brand, 106, 58)
  :card_link               => :like(:link, 106, 58)
  :selected_row_link       => :like(:card_link, 106, 58)
  :focus_ring              => :shade(:brand, 90, 68)
  :chart                   => :shade(:brand, 76, 84)
  :own_fill(id)            => :own_fill(id)
  :own_text(id)            => :own_ink(id, 164, 14)
  :own_muted_text(id)      => :own_ink(id, 112, 60)
  :own_link(id)            => :own_ink(id, 106, 58)
}

// `ground` says whether the role's home is light or dark. `settled` has the roles before this one.
pub fn wish_for(
  design: Design,
  mode: Mode,
  role: Role,
  ground: Mode,
  ramps: Ramps,
  settled: Swatches,
) -> Wish {
  claim role is :button | :own_fill(_) or result.tone == ground
  claim if design.solid_base(role) is some(base) { result.tone != tone_of(settled[base].color) }

  match recipe(role) {
    :shade(family, on_light, on_dark) =>
      on_ramp(ramps, family, if ground == :light { on_light } else { on_dark }, ground)
    :offset(other, on_light, on_dark) => {
      leader = settled[other]
      level = leader.level + if ground == :light { on_light } else { on_dark }
      Wish { ..leader.wish, level: level.clamp(0, darkest), tone: ground }
    }
    :highlight(family, other, on_light, on_dark) => {
      level = settled[other].level + if ground == :light { on_light } else { on_dark }
      on_ramp(ramps, family, level.clamp(0, darkest), ground)
    }
    :like(other, on_light, on_dark) =>
      like(settled[other], if ground == :light { on_light } else { on_dark }, ground)
    :brand_fill => {
      (level, tone) = brand_fill(design.brand, ground)
      on_ramp(ramps, :brand, level, tone)
    }
    :button_state(distance) => {
      button = settled[Role.button]
      Wish { ..button.wish, level: button_state(button.level, ground, distance), tone: ground }
    }
    :own_fill(id) => own_fill(design.surface(id), design.target, ramps, settled)
    :own_ink(id, on_light, on_dark) => {
      level = if ground == :light { on_light } else { on_dark }
      if design.pinned_leader(mode, role) is some(leader) {
        return like(settled[leader], level, ground)
      }

      on_ramp(
        ramps,
        if role is :own_link(_) { :brand } else { design.surface(id).tint },
        level,
        ground,
      )
    }
  }
}

fn like(leader: Swatch, level: Level, ground: Mode) -> Wish {
  if leader.wish.source is :pin(_) and leader.wish.tone == ground { return leader.wish }
  Wish { ..leader.wish, level, tone: ground }
}

// A soft fill steps toward the middle of its ramp, as a pill does. Where its text leaves it no room
// for that, it steps the other way, so that it still shows.
fn own_fill(surface: OwnSurface, target: Target, ramps: Ramps, settled: Swatches) -> Wish {
  base = settled[surface.base]
  ground = tone_of(base.color)
  if surface.fill == :solid {
    (level, tone) = if ground == :light { (144, Mode.dark) } else { (36, Mode.light) }
    return on_ramp(ramps, surface.tint, level, tone)
  }

  ramp = ramps.get(surface.tint)
  step = if ground == :light { 17 } else { -20 }
  (inward, outward) = ((base.level + step).clamp(0, darkest), (base.level - step).clamp(0, darkest))
  inward_step = (fit(ramp, inward, [ground.strongest_ink], target) - base.level).abs()
  outward_step = (fit(ramp, outward, [ground.strongest_ink], target) - base.level).abs()
  on_ramp(ramps, surface.tint, if inward_step >= outward_step { inward } else { outward }, ground)
}

fn on_ramp(ramps: Ramps, family: Family, level: Level, tone: Mode) -> Wish {
  Wish { source: :family(family), ramp: ramps.get(family), level, tone }
}

// On a light page a button is the brand's own color, with a white label unless that would darken
// it a long way. On a dark page it's a light shade, so that a navy or black brand isn't lost.
fn brand_fill(brand: Rgb, ground: Mode) -> (Level, Mode) {
  level = level_of(brand)
  if ground == :dark { return (min(min(level, darkest - level), 66), :light) }
  (level, if contrast.ratio(brand, white) >= 300 { :dark } else { :light })
}

// A button that's pressed moves away from its label's color, unless it would fade into white or
// black.
fn button_state(button: Level, tone: Mode, distance: Int) -> Level {
  room = 46
  goes_darker = if tone == :dark { button <= darkest - room } else { button < room }
  (button + if goes_darker { distance } else { -distance }).clamp(0, darkest)
}
