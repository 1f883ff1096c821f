// The sample application: a bakery's order book that uses every role.
import icons { Icon }
import ../roles { Role }
import ../surfaces { beneath }
import ../theme { Theme }
import ./notices { Notices }
import ./paint { Bars, Edge, Surface, Words }

table Stage | title: Str | fill: Role | ink: Role {
  paid      | "Paid"     | :success   | :success_text
  baking    | "Baking"   | :warning   | :warning_text
  late      | "Late"     | :danger    | :danger_text
}

table RowState | fill: Role    | ink: Role          | muted_ink: Role          | link: Role {
  plain        | :card         | :card_text         | :card_muted_text         | :card_link
  selected     | :selected_row | :selected_row_text | :selected_row_muted_text | :selected_row_link
}

table ButtonState | fill: Role      | ink: Role {
  resting         | :button         | :button_text
  hovered         | :hovered_button | :hovered_button_text
  pressed         | :pressed_button | :pressed_button_text
}

pub view Sample(theme: Theme) {
  // The sidebar goes along the top once its surfaces are nested too deeply to fit down the side.
  live is_stacked = theme.design.surfaces.any(surface => {
    beneath(theme.design.surfaces, surface.id) is [_, _, .., :sidebar]
  })

  <Surface theme={theme} fill={:page} class="sample" class.stacked={@is_stacked}>
    <Sidebar theme={theme}/>
    <div class="content">
      <Heading theme={theme}/>
      <Notices theme={theme} base={:page}/>
      <Sales theme={theme}/>
      <Orders theme={theme}/>
      <OrderForm theme={theme}/>
    </div>
  </Surface>
}

view Sidebar(theme: Theme) {
  <Surface theme={theme} fill={:sidebar} class="menu">
    <Words theme={theme} ink={:sidebar_text} over={:sidebar} class="logo">
      <Icon name={icons.wheat}/>"Crumb"
    </Words>
    <Surface theme={theme} fill={:current_item} class="item">
      <Words theme={theme} ink={:current_item_text} over={:current_item}>
        <Icon name={icons.house}/>"Today"
      </Words>
    </Surface>
    <MenuItem theme={theme}><Icon name={icons.croissant}/>"Recipes"</MenuItem>
    <MenuItem theme={theme}><Icon name={icons.truck}/>"Rounds"</MenuItem>
    <MenuItem theme={theme}><Icon name={icons.users}/>"People"</MenuItem>
    <MenuItem theme={theme}><Icon name={icons.settings}/>"Settings"</MenuItem>
    <Notices theme={theme} base={:sidebar} class="in-menu"/>
  </Surface>
}

view MenuItem(theme: Theme, children: view()) {
  <div class="item">
    <Words theme={theme} ink={:sidebar_text} over={:sidebar}>children()</Words>
  </div>
}

view Heading(theme: Theme) {
  <div class="heading">
    <div class="lines">
      <Words theme={theme} ink={:text} over={:page} class="large">"Good morning"</Words>
      <div class="run">
        <Words theme={theme} ink={:muted_text} over={:page}>"Three orders are open."</Words>
        <Words theme={theme} ink={:link} over={:page}><u>"See all"</u></Words>
      </div>
    </div>
    <Button theme={theme} over={:page} state={:resting} label="New order"/>
  </div>
}

view Sales(theme: Theme) {
  <Card theme={theme} class="sales">
    <div class="lines">
      <Words theme={theme} ink={:card_muted_text} over={:card}>"Loaves sold"</Words>
      <div class="run">
        <Words theme={theme} ink={:card_text} over={:card} class="large">"1,284"</Words>
        <Words theme={theme} ink={:card_success_text} over={:card}>
          <Icon name={icons.trending_up}/>"12%"
        </Words>
      </div>
    </div>
    <Bars theme={theme} over={:card} percents={[34, 48, 41, 60, 52, 74, 45, 63, 82, 70, 100]}/>
  </Card>
}

view Orders(theme: Theme) {
  <Card theme={theme} class="orders">
    <Surface theme={theme} fill={:table_header} class="order">
      for title in ["Order", "Customer", "Due", "Status"] {
        <Words theme={theme} ink={:table_header_text} over={:table_header}>{title}</Words>
      }
    </Surface>
    <Order theme={theme} row={:plain} number={412} customer="Café Luna" due="7:30" stage={:paid}/>
    <Order
      theme={theme}
      row={:selected}
      number={413}
      customer="Hill School"
      due="9:00"
      stage={:baking}
    />
    <Order theme={theme} row={:plain} number={414} customer="The Anchor" due="6:15" stage={:late}/>
  </Card>
}

view Order(theme: Theme, row: RowState, number: Int, customer: Str, due: Str, stage: Stage) {
  <Surface theme={theme} fill={row.fill} class="order">
    <Words theme={theme} ink={row.link} over={row.fill}><u>"#{number}"</u></Words>
    <Words theme={theme} ink={row.ink} over={row.fill}>{customer}</Words>
    <Words theme={theme} ink={row.muted_ink} over={row.fill}>{due}</Words>
    <Surface theme={theme} fill={stage.fill} class="pill">
      <Words theme={theme} ink={stage.ink} over={stage.fill}>{stage.title}</Words>
    </Surface>
  </Surface>
}

view OrderForm(theme: Theme) {
  <Card theme={theme} class="form">
    <div class="lines">
      <Words theme={theme} ink={:card_text} over={:card} class="strong">"Customer"</Words>
      <Field theme={theme} edge={:focus_ring} ink={:field_text} text="Hill School"/>
    </div>
    <div class="lines">
      <Words theme={theme} ink={:card_text} over={:card} class="strong">"Loaves"</Words>
      <Field theme={theme} edge={:field_edge} ink={:placeholder} text="How many?"/>
      <Words theme={theme} ink={:card_danger_text} over={:card}>
        <Icon name={icons.circle_alert}/>"Enter a number."
      </Words>
    </div>
    <div class="buttons">
      <Button theme={theme} over={:card} state={:resting} label="Save"/>
      <Button theme={theme} over={:card} state={:hovered} label="Hovered"/>
      <Button theme={theme} over={:card} state={:pressed} label="Pressed"/>
    </div>
    <Notices theme={theme} base={:card} class="in-form"/>
  </Card>
}

view Card(theme: Theme, children: view(), ...div) {
  <Edge theme={theme} ink={:border} over={:card} class="frame">
    <Surface theme={theme} fill={:card} ...>children()</Surface>
  </Edge>
}

view Field(theme: Theme, edge: Role, ink: Role, text: Str) {
  <Edge theme={theme} ink={edge} over={:card} inside={:field} class.focused={edge == :focus_ring}>
    <Surface theme={theme} fill={:field} class="control">
      <Words theme={theme} ink={ink} over={:field}>{text}</Words>
    </Surface>
  </Edge>
}

view Button(theme: Theme, over: Role, state: ButtonState, label: Str) {
  <Edge theme={theme} ink={:button_edge} over={over}>
    <Surface theme={theme} fill={state.fill} class="control strong">
      <Words theme={theme} ink={state.ink} over={state.fill}>{label}</Words>
    </Surface>
  </Edge>
}
