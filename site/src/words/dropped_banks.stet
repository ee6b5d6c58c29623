// Says what came of dropping the empty banks.
import ../rules/bank_map { map_banks }
import ../rules/layout { Layout }
import ./numbers { counted }

pub fn describe_drop(before: Layout, after: Layout) -> Text {
  dropped = before.cartridge.bank_count - after.cartridge.bank_count
  outcome = if dropped == 0 {
    "There's nothing to drop."
  } else {
    "{counted(dropped, "empty bank was", "empty banks were")} dropped."
  }

  if why_some_stay(after) is some(reason) { "{outcome} {reason}" } else { outcome }
}

fn why_some_stay(after: Layout) -> Text? {
  empty = map_banks(after).count(map => map.used == 0 and not after.cartridge.is_fixed(map.bank))
  if empty == 0 { return none }

  staying = counted(empty, "empty bank stays", "empty banks stay")
  pins = after.pieces.filter_map((_, piece) => {
    :pinned(place) = piece.spot else return none
    some((place.bank, copy piece.name))
  })

  if pins.max_by(pin => pin.0) is some((bank, name)) and not after.cartridge.is_fixed(bank) {
    return "{staying}, since {name} is pinned in bank {bank}, and pins never shift."
  }

  "{staying}, since a cartridge needs one switchable bank."
}
