// The form that adds a piece, or edits the one with this id.
import ../project
import ../rules/edits { unused_id }
import ../rules/piece { Id, Kind, Piece, alignments }
import ../selection
import ../words/entries { Mistake }
import ../words/link_field { LinkField }
import ../words/piece_entry { LinkEntry, PieceEntry, with_targets }
import ./dialogs { FormDialog }
import ./piece_picker { PiecePicker, name_of }

pub view PieceDialog(id: Id?) {
  var at_opening = entry_for(id)
  var entry = entry_for(id)
  var problem: Text? = none

  fn save() {
    if entry_for(id) != @at_opening {
      fail Mistake { message: "This piece was changed in another tab. Cancel, and edit it again." }
    }

    selection.choose(:piece(save_entry(id, @entry)))
    dialogs.close()
  }

  <FormDialog
    title={if id is none { "New piece" } else { "Edit piece" }}
    problem={@problem}
    has_typing={@entry != @at_opening}
    on.save={save() catch e { @problem = e.message }}
  >
    <Basics entry={edit @entry}/>

    // These keep their own text, which they'd lose if they weren't drawn.
    <div class="stack" hidden={@entry.kind != :code}><LinkFields id={id} entry={edit @entry}/></div>
  </FormDialog>
}

// Returns the id that the piece was saved under.
fn save_entry(id: Id?, entry: PieceEntry) -> Id {
  saved_id = id else unused_id(project.current)
  project.put(saved_id, entry.to_piece(find(id)?.spot else :waiting(none)))
  saved_id
}

fn find(id: Id?) -> Piece? { project.current.pieces.get(try id) }

fn entry_for(id: Id?) -> PieceEntry {
  find(id).map(piece => PieceEntry.of(piece)) else PieceEntry {}
}

view Basics(edit entry: PieceEntry) {
  <div class="pair">
    <label>
      "Name" <input autofocus autocomplete="off" spellcheck="false" value={edit @entry.name}/>
    </label>
    <label>
      "Kind"
      <select value={edit @entry.kind}>
        for kind in Kind.all { <option value={kind.name}>{kind.label}</option> }
      </select>
    </label>
    <label>
      "Size in bytes"
      <input autocomplete="off" placeholder="1200, $4B0 or 2K" value={edit @entry.size}/>
    </label>
    <label>
      "Alignment"
      <select value={edit @entry.alignment}>
        for alignment in alignments { <option value="{alignment}">"{alignment}"</option> }
      </select>
    </label>
  </div>
  <label>
    "Pinned at"
    <input aria-label="Pinned at" autocomplete="off" value={edit @entry.pin}/>
    <small>
      "A bank and an address, such as 3:$2000. Leave it blank to let the packer choose."
    </small>
  </label>
}

view LinkFields(id: Id?, edit entry: PieceEntry) {
  <PiecePicker
    field={:reads}
    editing={id}
    chosen={@entry.reads}
    unchosen={edit @entry.unchosen.reads}
    on.change={@entry.reads = value}
  />
  <RatedLinks
    field={:calls}
    preposition="to"
    editing={id}
    links={edit @entry.calls}
    unchosen={edit @entry.unchosen.calls}
  />
  <RatedLinks
    field={:fetches}
    preposition="of"
    editing={id}
    links={edit @entry.fetches}
    unchosen={edit @entry.unchosen.fetches}
  />
}

view RatedLinks(
  field: LinkField,
  preposition: Str,
  editing: Id?,
  edit links: List<LinkEntry>,
  edit unchosen: Text,
) {
  <PiecePicker
    field={field}
    editing={editing}
    chosen={@links.map(link => link.target)}
    unchosen={edit @unchosen}
    on.change={@links = with_targets(@links, value)}
  />
  for index, link in @links {
    <label class="rate">
      <span>{name_of(link.target)}</span>
      <input
        aria-label="{field.label} a second {preposition} {name_of(link.target)}"
        inputmode="numeric"
        value={edit @links[index].rate}
      />
      <span class="muted">"{field.label.lower_ascii()} a second"</span>
    </label>
  }
}
