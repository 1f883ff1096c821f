// The jobs that a color can have in an interface, and which of them sit on which.

// A `mark` is a line or a shape that has to be seen, such as a field's edge. A `divider` only
// separates things, so it isn't checked.
pub type Kind = surface | text | mark | divider

pub table Group | title: Str {
  page          | "Page"
  cards         | "Cards"
  sidebar       | "Sidebar"
  buttons       | "Buttons"
  fields        | "Fields"
  statuses      | "Statuses"
  accents       | "Accents"
  own           | "Your own"
}

// This stays with one of a designer's own surfaces when it's renamed, and so its pins do too.
pub type SurfaceId = u32

pub table Role              | group: Group | kind: Kind {
  page                      | :page        | :surface
  text                      | :page        | :text
  muted_text                | :page        | :text
  card                      | :cards       | :surface
  table_header              | :cards       | :surface
  selected_row              | :cards       | :surface
  border                    | :cards       | :divider
  card_text                 | :cards       | :text
  card_muted_text           | :cards       | :text
  table_header_text         | :cards       | :text
  selected_row_text         | :cards       | :text
  selected_row_muted_text   | :cards       | :text
  sidebar                   | :sidebar     | :surface
  sidebar_text              | :sidebar     | :text
  current_item              | :sidebar     | :surface
  current_item_text         | :sidebar     | :text
  button                    | :buttons     | :surface
  button_text               | :buttons     | :text
  hovered_button            | :buttons     | :surface
  hovered_button_text       | :buttons     | :text
  pressed_button            | :buttons     | :surface
  pressed_button_text       | :buttons     | :text
  button_edge               | :buttons     | :mark
  field                     | :fields      | :surface
  field_edge                | :fields      | :mark
  field_text                | :fields      | :text
  placeholder               | :fields      | :text
  success                   | :statuses    | :surface
  success_text              | :statuses    | :text
  warning                   | :statuses    | :surface
  warning_text              | :statuses    | :text
  danger                    | :statuses    | :surface
  danger_text               | :statuses    | :text
  card_success_text         | :statuses    | :text
  card_danger_text          | :statuses    | :text
  link                      | :accents     | :text
  card_link                 | :accents     | :text
  selected_row_link         | :accents     | :text
  focus_ring                | :accents     | :mark
  chart                     | :accents     | :mark
  own_fill(SurfaceId)       | :own         | :surface
  own_text(SurfaceId)       | :own         | :text
  own_muted_text(SurfaceId) | :own         | :text
  own_link(SurfaceId)       | :own         | :text
}

// The roles that every design has. A theme is worked out in this order, so each role comes after
// those that it depends on.
pub const standard_roles: List<Role> = [
  :page, :text, :muted_text, :card, :table_header, :selected_row, :border, :card_text,
  :card_muted_text, :table_header_text, :selected_row_text, :selected_row_muted_text, :sidebar,
  :sidebar_text, :current_item, :current_item_text, :button, :button_text, :hovered_button,
  :hovered_button_text, :pressed_button, :pressed_button_text, :button_edge, :field, :field_edge,
  :field_text, :placeholder, :success, :success_text, :warning, :warning_text, :danger,
  :danger_text, :card_success_text, :card_danger_text, :link, :card_link, :selected_row_link,
  :focus_ring, :chart,
]

claim every role: Role { standard_roles.has(role) == (role.owner() is none) }

claim every at, role in standard_roles {
  every other in sits_on(role) + leaders(role) { standard_roles[..at].has(other) }
}

// Every surface that a role is drawn on in the sample application. The first is its home, which
// decides whether it starts from a light shade or a dark one. The design says what one of the
// designer's own surfaces sits on.
pub table sits_on(role: Role) -> List<Role> {
  :page                                        => []
  :text or :muted_text or :card or :sidebar or :button => [:page]
  :table_header or :selected_row or :border or :field => [:card]
  :success or :warning or :danger or :chart    => [:card]
  :card_text or :card_muted_text or :card_link => [:card]
  :table_header_text                           => [:table_header]
  :selected_row_text or :selected_row_muted_text or :selected_row_link => [:selected_row]
  :sidebar_text or :current_item               => [:sidebar]
  :current_item_text                           => [:current_item]
  :button_text or :hovered_button or :pressed_button => [:button]
  :hovered_button_text                         => [:hovered_button]
  :pressed_button_text                         => [:pressed_button]
  :button_edge                                 => [:page, :card]
  :field_edge or :focus_ring                   => [:card, :field]
  :field_text or :placeholder                  => [:field]
  :success_text                                => [:success]
  :warning_text                                => [:warning]
  :danger_text                                 => [:danger]
  :card_success_text or :card_danger_text      => [:card]
  :link                                        => [:page]
  :own_fill(_)                                 => []
  :own_text(id) or :own_muted_text(id) or :own_link(id) => [:own_fill(id)]
}

claim every role: Role {
  every below in sits_on(role) { below.kind == :surface }
}

// Text never has to suit two surfaces at once.
claim every role: Role { role.kind != :text or sits_on(role).size == 1 }

// A standard role follows the first of these that's pinned, and has that very color if it's
// readable.
pub table leaders(role: Role) -> List<Role> {
  :table_header_text or :selected_row_muted_text => [:card_muted_text, :muted_text]
  :selected_row_text => [:card_text, :text]
  :card_link         => [:link]
  :selected_row_link => [:card_link, :link]
  :card_success_text => [:success_text]
  :card_danger_text  => [:danger_text]
  else               => []
}

// The text on one of a designer's own surfaces follows these, for each surface that's beneath it.
pub table same_kind_on(base: Role, role: Role) -> List<Role> {
  :own_fill(id) | :own_text(_)       => [:own_text(id)]
  :own_fill(id) | :own_muted_text(_) => [:own_muted_text(id)]
  :own_fill(id) | :own_link(_)       => [:own_link(id)]
  :card         | :own_text(_)       => [:card_text, :text]
  :card         | :own_muted_text(_) => [:card_muted_text, :muted_text]
  :card         | :own_link(_)       => [:card_link, :link]
  :sidebar      | :own_text(_)       => [:sidebar_text, :text]
  _             | :own_text(_)       => [:text]
  _             | :own_muted_text(_) => [:muted_text]
  _             | :own_link(_)       => [:link]
  _             | _                  => []
}

// The four roles that one of a designer's own surfaces brings.
pub fn own_roles(id: SurfaceId) -> List<Role> {
  [:own_fill(id), :own_text(id), :own_muted_text(id), :own_link(id)]
}

pub fn Role.owner(self) -> SurfaceId? {
  match self {
    :own_fill(id) | :own_text(id) | :own_muted_text(id) | :own_link(id) => id
    else => none
  }
}

pub fn Role.is_checked(self) -> Bool { @kind is :text | :mark }
