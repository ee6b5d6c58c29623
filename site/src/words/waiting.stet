// Says why a piece is off the cartridge, where there's more to say than that it needs a place.
import ../rules/layout { Layout }
import ../rules/piece { Id }
import ./numbers { bytes_text }

pub fn why_waiting(layout: Layout, id: Id) -> Text {
  (piece, hardware) = (layout.pieces[id], layout.cartridge)
  if piece.size > hardware.bank_size {
    return "is {bytes_text(piece.size - hardware.bank_size)} larger than a bank, so it has to be split"
  }

  data = piece.reads.map(target => layout.pieces[target])
  (needed, visible) = (piece.size + data.sum(it => it.size), hardware.bytes_in_view())
  if needed > visible {
    return "needs {bytes_text(needed)} in view with its data, and only {visible.with_commas()} can be"
  }

  pinned_banks = data.filter(it => it.is_pinned()).filter_map(it => it.place()?.bank)
  if Set.of(pinned_banks.filter(bank => not hardware.is_fixed(bank))).size > 1 {
    return "reads pieces that are pinned in different banks"
  }

  if data.first_where(it => it.is_waiting()) is some(missing) {
    return "waits for {missing.name}, which it reads"
  }

  "needs {bytes_text(piece.size)}{where_it_may_go(layout, id)}"
}

fn where_it_may_go(layout: Layout, id: Id) -> Text {
  if not layout.pieces[id].fetches.is_empty() {
    return " in a fixed bank, or where it can see all that it fetches"
  }

  // Code that's fixed or waiting puts no limit on what it fetches.
  fetchers = layout.pieces.values().filter(
    code => code.has_fetch_of(id)
      and code.place() is some(place)
      and not layout.cartridge.is_fixed(place.bank)
  )
  is_read = not layout.readers_of(id).is_empty()
  if fetchers.is_empty() {
    return if is_read { " where its readers can see it" } else { "" }
  }

  names = fetchers.map(code => code.name).join(" and ")
  verb = if fetchers.size == 1 { "fetches" } else { "fetch" }
  " where {names}, which {verb} it, {if is_read { "and its readers " } else { "" }}can see it"
}

// How many more bytes the game has than the cartridge.
pub fn excess_bytes(layout: Layout) -> Int {
  max(0, layout.pieces.values().sum(piece => piece.size) - layout.cartridge.capacity())
}
