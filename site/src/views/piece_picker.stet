// Draws one of the fields in which pieces are chosen. Its rules are in words/link_field.stet.
import widgets/combobox { MultiSelect, Option }
import widgets/toasts
import ../project
import ../rules/piece { Id }
import ../words/link_field { LinkField, Row }

pub view PiecePicker(
  field: LinkField,
  editing: Id?,
  chosen: List<Id>,
  edit unchosen: Text,
  on.change: List<Id>,
) {
  live rows = field.rows(project.current, editing, chosen, @unchosen)

  fn choose(options: [Option]) {
    var ids = List<Id>()
    for option in options {
      match row_for(option) {
        :piece(id) => ids.push(id)
        :refusal(reason) => toasts.show("{reason}.")
      }
    }

    on.change(ids)
  }

  <div class="picker">
    <label for={field.label}>{field.label}</label>
    <MultiSelect
      id={field.label}
      placeholder="Find a piece…"
      chosen={chosen.map(id => option_for(:piece(id)))}
      options={@rows.map(option_for)}
      on.search={@unchosen = value.trim()}
      on.change={choose(value)}
    />
  </div>
}

// Another tab may delete a piece that an open form has chosen.
pub fn name_of(id: Id) -> Text {
  if project.current.pieces.get(id) is some(piece) { piece.name } else { "(deleted)" }
}

// MultiSelect only carries text, so the next two functions turn a row into that and back.
const refusal_value = "refusal"

fn option_for(row: Row) -> Option {
  match row {
    :piece(id) => Option { value: "{id}", label: name_of(id) }
    :refusal(reason) => Option { value: refusal_value, label: reason }
  }
}

fn row_for(option: Option) -> Row {
  if option.value == refusal_value { return :refusal(option.label) }
  :piece(option.value.to_int() else panic("any other option's value is an id"))
}
