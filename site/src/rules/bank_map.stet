// What's in a bank, from its first byte to its last.
import ./cartridge { Bank }
import ./layout { Layout }
import ./piece { Id }

// A run of bytes, which is free if it has no owner.
pub data Span { address: Size, size: Size, owner: Id? = none }

pub fn Span.end(self) -> Int { @address + @size }

fn Span.used(self) -> Int {
  if @owner is none { 0 } else { @size }
}

fn Span.free(self) -> Int {
  if @owner is none { @size } else { 0 }
}

pub data BankMap { key bank: Bank, spans: List<Span>, used: Int, free: Int }

pub fn BankMap.largest_gap(self) -> Int { @spans.map(span => span.free()).max() else 0 }

pub fn map_banks(layout: Layout) -> List<BankMap> {
  claim result.size == layout.cartridge.bank_count
  claim every bank, map in result { map == map_bank(layout, bank) }

  List.filled_by(layout.cartridge.bank_count, bank => map_bank(layout, bank))
}

pub fn map_bank(layout: Layout, bank: Bank) -> BankMap {
  claim result.used + result.free == layout.cartridge.bank_size
  claim result.used == result.spans.sum(span => span.used())
  claim result.used == result.spans.filter(span => span.owner is not none).sum(span => span.size)
  claim result.bank == bank
  claim is_tiling(result.spans, layout.cartridge.start(bank), layout.cartridge.end(bank))
  claim every span in result.spans { span.owner is none or is_piece_in(layout, bank, span) }
  claim has_every_piece(layout, bank, result.spans)

  spans =
    fill_gaps(pieces_in(layout, bank), layout.cartridge.start(bank), layout.cartridge.end(bank))
  BankMap {
    bank,
    spans,
    used: spans.sum(span => span.used()),
    free: spans.sum(span => span.free()),
  }
}

fn pieces_in(layout: Layout, bank: Bank) -> List<Span> {
  claim every span in result { is_piece_in(layout, bank, span) }
  claim has_every_piece(layout, bank, result)

  var spans = List<Span>()
  for id, piece in layout.pieces {
    if piece.place() is some(place) and place.bank == bank {
      spans.push(Span { address: place.address, size: piece.size, owner: id })
    }
  }

  spans
}

fn fill_gaps(taken: [Span], start: Size, end: Size) -> List<Span> {
  proved require start < end
  proved require every span in taken { start <= span.address < span.end() <= end }
  proved require every a in taken {
    every b in taken { a == b or a.end() <= b.address or b.end() <= a.address }
  }

  claim result.sum(span => span.used()) + result.sum(span => span.free()) == end - start
  claim is_tiling(result, start, end)
  claim every span in result { span.owner is none or taken.has(span) }
  claim every span in taken { result.has(span) }

  var spans = List<Span>(), at = start
  while at < end {
    // Every byte below `at` has been accounted for.
    invariant start <= at <= end and is_tiling(spans, start, at)
    invariant spans.sum(span => span.used()) + spans.sum(span => span.free()) == at - start
    invariant every span in taken { span.address >= at or spans.has(span) }

    next = match taken.filter(span => span.address >= at).min_by(span => span.address) {
      some(span) if span.address == at => span
      some(span) => Span { address: at, size: span.address - at }
      none => Span { address: at, size: end - at }
    }

    spans.push(next)
    at = next.end()
  }

  spans
}

// Each byte from `start` up to `end` is in exactly one span.
pub spec fn is_tiling(spans: [Span], start: Int, end: Int) -> Bool {
  if spans.is_empty() { return start == end }
  spans[0].address == start
    and spans[spans.size - 1].end() == end
    and (every span in spans { span.size > 0 })
    and every i in 1..spans.size { spans[i - 1].end() == spans[i].address }
}

pub spec fn is_piece_in(layout: Layout, bank: Bank, span: Span) -> Bool {
  span.owner is some(id)
    and layout.pieces.get(id) is some(piece)
    and piece.place() is some(place)
    and place.bank == bank
    and place.address == span.address
    and piece.size == span.size
}

pub spec fn has_every_piece(layout: Layout, bank: Bank, spans: [Span]) -> Bool {
  every id, piece in layout.pieces {
    if piece.place() is some(place) and place.bank == bank {
      spans.has(Span { address: place.address, size: piece.size, owner: id })
    }
  }
}
