// A designer's own surfaces in the sample application, each drawn as a notice on what it sits on.
import icons { Icon }
import ../families { Family }
import ../roles { Role }
import ../surfaces { OwnSurface }
import ../theme { Theme }
import ./paint { Surface, Words }

table message(tint: Family) -> (Text, Text) {
  :gray  => ("Orders close at noon.", "Learn more")
  :brand => ("Rye is back this week.", "Take a look")
  :green => ("The van has left.", "Track it")
  :amber => ("Flour is running low.", "Order more")
  :red   => ("One oven is down.", "Get help")
}

table icon(tint: Family) -> icons.Drawing {
  :gray  => icons.info
  :brand => icons.megaphone
  :green => icons.circle_check
  :amber => icons.triangle_alert
  :red   => icons.circle_alert
}

pub view Notices(theme: Theme, base: Role, ...div) {
  live sitting = theme.design.surfaces.filter(surface => surface.base == base)

  if not @sitting.is_empty() {
    <div class="notices" ...>
      for surface in @sitting { <Notice theme={theme} surface={surface}/> }
    </div>
  }
}

view Notice(theme: Theme, surface: OwnSurface) {
  fill = Role.own_fill(surface.id)
  (sentence, link) = message(surface.tint)

  <Surface theme={theme} fill={fill} class="notice">
    <div class="message">
      <Words theme={theme} ink={:own_text(surface.id)} over={fill} class="name">
        <Icon name={icon(surface.tint)}/>{surface.name}
      </Words>
      <Words theme={theme} ink={:own_muted_text(surface.id)} over={fill}>{sentence}</Words>
      <Words theme={theme} ink={:own_link(surface.id)} over={fill}><u>{link}</u></Words>
    </div>
    <Notices theme={theme} base={fill}/>
  </Surface>
}
