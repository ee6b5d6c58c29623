// Every piece, in a table to search and sort.
import fields
import extra/data_table { DataTable, column }
import ../project
import ../rules/piece { Id, Piece }
import ../words/numbers { hex }
import ./piece_link { PieceLink }

data PieceRow {
  id: Int,
  name: Text,
  kind: Text,
  size: Int,
  alignment: Int,
  bank: Int?,
  address: Int?,
  standing: Text,
  reads: Text,
}

pub PieceRow is fields.Fields

fn row_for(id: Id, piece: Piece) -> PieceRow {
  PieceRow {
    id,
    name: piece.name,
    kind: piece.kind.label,
    size: piece.size,
    alignment: piece.alignment,
    bank: piece.place().map(place => Int(place.bank)),
    address: piece.place().map(place => Int(place.address)),
    standing: match piece.spot {
      :waiting(_) => "Waiting"
      :packed(_) => "Placed"
      :pinned(_) => "Pinned"
    },
    reads: piece.reads.map(target => project.current.pieces[target].name).join(", "),
  }
}

pub view PieceSheet() {
  live rows = project.current.pieces.map((id, piece) => row_for(id, piece))
  live columns = [
    column("name", "Piece"),
    column("kind", "Kind", filter: true),
    column("size", "Bytes"),
    column("alignment", "Align"),
    column("bank", "Bank"),
    column("address", "Address", searchable: false),
    column("standing", "State", filter: true),
    column("reads", "Data it reads", sortable: false, cell_class: "wrap"),
  ]
  live table = data_table.table(@rows, row => "{row.id}", @columns)

  <DataTable table={@table} label="Pieces" empty="There are no pieces yet." cards={false}>
    view cell(row, field) {
      match field {
        "name" => <PieceLink id={row.id}/>
        "address" => if row.address is some(address) { <span class="mono">{hex(address)}</span> }
        else => "{@table.cell_text(row, field)}"
      }
    }
  </DataTable>
}
