// The fields of a piece's form in which other pieces are chosen, and what each lists as you type.
import ../rules/layout { Layout }
import ../rules/piece { Id }

pub table LinkField | label: Literal | takes_code: Bool {
  reads             | "Reads"        | false
  calls             | "Calls"        | true
  fetches           | "Fetches"      | false
}

// A refusal chooses nothing, and says why the piece that was named can't be chosen.
pub type Row = piece(Id) | refusal(Text)

// `editing` is the form's own piece, if it has been saved before. `unchosen` is what's typed into
// the field, without the spaces around it.
//
// Enter takes the first row. So the piece with just that name comes first, and if it can't be
// chosen, a refusal goes ahead of the other matches.
pub fn LinkField.rows(
  self,
  layout: Layout,
  editing: Id?,
  chosen: [Id],
  unchosen: Str,
) -> List<Row> {
  part = unchosen.lower_ascii()
  matches = layout
    .ids_where(piece => piece.is_code() == @takes_code and piece.name.lower_ascii().contains(part))
    .filter(id => id != editing and not chosen.has(id))
    .sorted_by(id => layout.pieces[id].name != unchosen)

  var rows = matches.map(id => Row.piece(id))
  named = layout.ids_where(piece => piece.name == unchosen).first() else return rows
  if matches.first() is some(first) and first != named {
    reason = if chosen.has(named) { "is already chosen" } else { "can't go in {@label}" }
    rows.insert(0, :refusal("{unchosen} {reason}"))
  }

  rows
}
