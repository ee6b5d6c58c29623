// The form that adds a piece, or edits the one with this id.
import widgets/combobox { MultiSelect, Option }
import widgets/toasts
import ../project
import ../rules/edits { unused_id }
import ../rules/piece { Id, Kind, Piece, alignments }
import ../selection
import ../words/entries { Mistake }
import ../words/piece_entry { LinkEntry, PieceEntry, with_targets }
import ./dialogs { FormDialog }

pub view PieceDialog(id: Id?) {
  var at_opening = entry_for(id)
  var entry = entry_for(id)
  var problem: Text? = none

  fn save() {
    if entry_for(id) != @at_opening {
      fail Mistake { message: "This piece was changed in another tab. Cancel, and edit it again." }
    }

    selection.choose(:piece(save_entry(id, @entry)))
    dialogs.close()
  }

  <FormDialog
    title={if id is none { "New piece" } else { "Edit piece" }}
    problem={@problem}
    has_typing={@entry != @at_opening}
    on.save={save() catch e { @problem = e.message }}
  >
    <Basics entry={edit @entry}/>

    // These keep their own text, which they'd lose if they weren't drawn.
    <div class="stack" hidden={@entry.kind != :code}><LinkFields id={id} entry={edit @entry}/></div>
  </FormDialog>
}

// Returns the id that the piece was saved under.
fn save_entry(id: Id?, entry: PieceEntry) -> Id {
  saved_id = id else unused_id(project.current)
  project.put(saved_id, entry.to_piece(find(id)?.spot else :waiting(none)))
  saved_id
}

fn find(id: Id?) -> Piece? { project.current.pieces.get(try id) }

fn entry_for(id: Id?) -> PieceEntry {
  find(id).map(piece => PieceEntry.of(piece)) else PieceEntry {}
}

fn name_of(id: Id) -> Text { find(id).map(piece => "{piece.name}") else "(deleted)" }

view Basics(edit entry: PieceEntry) {
  <div class="pair">
    <label>
      "Name" <input autofocus autocomplete="off" spellcheck="false" value={edit @entry.name}/>
    </label>
    <label>
      "Kind"
      <select value={edit @entry.kind}>
        for kind in Kind.all { <option value={kind.name}>{kind.label}</option> }
      </select>
    </label>
    <label>
      "Size in bytes"
      <input autocomplete="off" placeholder="1200, $4B0 or 2K" value={edit @entry.size}/>
    </label>
    <label>
      "Alignment"
      <select value={edit @entry.alignment}>
        for alignment in alignments { <option value="{alignment}">"{alignment}"</option> }
      </select>
    </label>
  </div>
  <label>
    "Pinned at"
    <input aria-label="Pinned at" autocomplete="off" value={edit @entry.pin}/>
    <small>
      "A bank and an address, such as 3:$2000. Leave it blank to let the packer choose."
    </small>
  </label>
}

view LinkFields(id: Id?, edit entry: PieceEntry) {
  live code = project.current.ids_where(piece => piece.is_code()).filter(other => other != id)
  live data = project.current.ids_where(piece => not piece.is_code()).filter(other => other != id)

  <PiecePicker
    label="Reads"
    offered={@data}
    chosen={@entry.reads}
    search={edit @entry.unchosen.reads}
    on.change={@entry.reads = value}
  />
  <RatedLinks
    label="Calls"
    preposition="to"
    offered={@code}
    links={edit @entry.calls}
    search={edit @entry.unchosen.calls}
  />
  <RatedLinks
    label="Fetches"
    preposition="of"
    offered={@data}
    links={edit @entry.fetches}
    search={edit @entry.unchosen.fetches}
  />
}

view RatedLinks(
  label: Literal,
  preposition: Str,
  offered: List<Id>,
  edit links: List<LinkEntry>,
  edit search: Text,
) {
  <PiecePicker
    label={label}
    offered={offered}
    chosen={@links.map(link => link.target)}
    search={edit @search}
    on.change={@links = with_targets(@links, value)}
  />
  for index, link in @links {
    <label class="rate">
      <span>{name_of(link.target)}</span>
      <input
        aria-label="{label} a second {preposition} {name_of(link.target)}"
        inputmode="numeric"
        value={edit @links[index].rate}
      />
      <span class="muted">"{label.lower_ascii()} a second"</span>
    </label>
  }
}

view PiecePicker(
  label: Literal,
  offered: List<Id>,
  chosen: List<Id>,
  edit search: Text,
  on.change: List<Id>,
) {
  live matches = offered
    .filter(id => not chosen.has(id) and name_of(id).lower_ascii().contains(@search.lower_ascii()))
    .sorted_by(id => name_of(id) != @search)

  // Enter takes the first row. So if the text names a piece that isn't listed, a row that chooses
  // nothing goes ahead of the other matches.
  live stand_in: List<Option> = match project.current.ids_where(piece => piece.name == @search) {
    [named] if not @matches.is_empty() and not @matches.has(named) => {
      reason = if chosen.has(named) { "is already chosen" } else { "can't go in {label}" }
      [Option { value: "none", label: "{@search} {reason}" }]
    }
    else => []
  }

  fn choose(options: [Option]) {
    if options.first_where(option => option.value == "none") is some(refused) {
      toasts.show("{refused.label}.")
    }

    on.change(options.filter_map(option => option.value.to_int()))
  }

  <div class="picker">
    <label for={label}>{label}</label>
    <MultiSelect
      id={label}
      placeholder="Find a piece…"
      chosen={chosen.map(option_for)}
      options={@stand_in + @matches.map(option_for)}
      on.search={@search = value.trim()}
      on.change={choose(value)}
    />
  </div>
}

fn option_for(id: Id) -> Option { Option { value: "{id}", label: name_of(id) } }
