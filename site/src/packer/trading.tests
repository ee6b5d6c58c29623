import ../rules/cartridge { Cartridge }
import ../rules/samples { art, at, layout_of, pin, small }

test "a bank's pieces go to where most of them were, unless either bank is fixed or has a pin" {
  homes = [at(1, 1024), at(1, 1025), at(2, 1024), at(2, 1025), at(0, 0), pin(3, 1024), at(4, 1024)]
  puzzle = Puzzle.of(
    layout_of(List.filled_by(homes.size, id => art("p{id}", 1, homes[id])), Cartridge {
      ..small,
      bank_count: 5,
    })
  )
  banks: List<Bank> = [4, 4, 4, 1, 2, 3, 3]
  places =
    Map.of_pairs(List.filled_by(7, id => (id, Place { bank: banks[id], address: 1024 + id })))
  expect nearer_home(puzzle, places).map((_, place) => Int(place.bank)) == [1, 1, 1, 2, 4, 3, 3]
}
