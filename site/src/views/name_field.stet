// A surface's name to type. `name` is what it has when nothing's been typed.
import ./undoable_field { UndoableField }

pub view NameField(name: Str, edit typed: Text, ...UndoableField) {
  <UndoableField
    autocapitalize="none"
    typed={edit @typed}
    has_typing={@typed != name}
    on.drop={@typed = name}
    ...
  />
}
