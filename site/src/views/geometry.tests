const grid = Grid.of(Cartridge { bank_size: 1024, bank_count: 9, fixed_count: 1 }, 1400)

test "nine banks make a row of five and a row of four" {
  expect (grid.width(), grid.height()) == (500.0, 1096.0)
  expect grid.block(Place { bank: 6, address: 1280 }, 512)
    == Area { x: 114.0, y: 716.0, width: 72.0, height: 224.0 }
}

test "a point on the board leads back to its bank and its offset" {
  expect grid.bank_at(114.0, 716.0) == 6 and grid.offset_at(6, 716.0) == 256
  expect grid.bank_at(450.0, 716.0) is none
  expect grid.bank_at(105.0, 716.0) is none and grid.bank_at(114.0, 540.0) is none
}
