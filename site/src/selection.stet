// The piece or the bank that's being looked at.
import ./project
import ./rules/bank_map { map_bank }
import ./rules/cartridge { Bank }
import ./rules/layout { Layout }
import ./rules/links { Link, links_of }
import ./rules/piece { Id }

pub type Choice = piece(Id) | bank(Bank)

var choice: Choice? = none

// Undo or another tab may take away what was chosen.
pub live piece_id: Id? = if @choice is some(:piece(id)) and project.current.pieces.has(id) {
  id
} else {
  none
}

pub live bank: Bank? = if @choice is some(:bank(number)) and number < project.banks.size {
  number
} else {
  none
}

pub live links: List<Link> = if @piece_id is some(id) { links_of(project.current, id) } else { [] }

// The bank that the selected code runs in.
pub live running_bank: Bank? = bank_of_code(@piece_id)

fn bank_of_code(id: Id?) -> Bank? {
  piece = project.current.pieces[try id]
  if piece.is_code() { piece.place()?.bank } else { none }
}

// Whether some other piece is selected, which has no link to this one.
pub fn is_unrelated(id: Id) -> Bool {
  @piece_id is some(selected) and selected != id and not @links.any(link => link.other_end() == id)
}

pub fn choose(chosen: Choice) {
  @choice = chosen
  Window.scroll("sidebar", 0, 0)
}

pub fn clear() { @choice = none }

// After empty banks are dropped, the chosen number may belong to another bank, or to none.
pub fn close_bank_if_renumbered(before: Layout) {
  some(:bank(number)) = @choice else return
  was_shown = number < before.cartridge.bank_count
  if was_shown and project.banks.get(number) != map_bank(before, number) { clear() }
}
