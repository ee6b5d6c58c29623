// Says why a change was refused.
import ../rules/cartridge { Cartridge }
import ../rules/layout { Fault }
import ../rules/piece { Piece }
import ./numbers { bytes_text, place_text, range_text }

pub fn explain(fault: Fault) -> Text {
  match fault {
    :outside_bank(piece, cartridge) => explain_outside(piece, cartridge)
    :misaligned(piece) => "{located(piece)} wouldn't be on a multiple of {piece.alignment}."
    :overlap(a, b) => "{located(a)} would overlap {located(b)}."
    :same_name(piece) => "There's already a piece named {piece.name}."
    :links_from_data(piece) => "{piece.name} isn't code, so it can't read, call or fetch anything."
    :link_to_nothing(piece) =>
      "{piece.name} reads, calls or fetches a piece that's no longer there."
    :reads_code(reader, target) => "{reader.name} reads {target.name}, so that can't be code."
    :calls_data(caller, target) => "{caller.name} calls {target.name}, so that has to be code."
    :fetches_code(fetcher, target) => "{fetcher.name} fetches {target.name}, so that can't be code."
    :fetches_twice(fetcher, target) => "{fetcher.name} can't fetch {target.name} twice."
    :reads_and_fetches(fetcher, target) => "{fetcher.name} can't both read and fetch {target.name}."
    :out_of_sight(reader, target) =>
      "{located(reader)} couldn't see {located(target)}, which it reads."
    :out_of_reach(fetcher, target) =>
      "{located(fetcher)} would switch itself out to fetch {located(target)}."
  }
}

fn located(piece: Piece) -> Text {
  match piece.spot {
    :waiting(_) => "{piece.name} (waiting)"
    :packed(place) => "{piece.name} (at {place_text(place)})"
    :pinned(place) => "{piece.name} (pinned at {place_text(place)})"
  }
}

fn explain_outside(piece: Piece, cartridge: Cartridge) -> Text {
  place = piece.place() else panic("only a piece that's placed can be outside its bank")
  if place.bank >= cartridge.bank_count {
    return "{located(piece)} would be past the last bank, which is {cartridge.bank_count - 1}."
  }

  (start, end) = (cartridge.start(place.bank), cartridge.end(place.bank))
  if start <= place.address < end {
    return "{located(piece)} would run {bytes_text(place.address + piece.size - end)} past the end of its bank."
  }

  "{located(piece)} would be outside its bank, which covers {range_text(start, cartridge.bank_size)}."
}
