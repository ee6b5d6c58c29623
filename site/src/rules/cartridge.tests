const two_fixed = Cartridge { bank_size: 8192, bank_count: 6, fixed_count: 2 }

test "fixed banks follow each other, and the rest share one window" {
  expect [0, 1, 2, 5].map(bank => two_fixed.start(bank)) == [0, 0x2000, 0x4000, 0x4000]
  expect two_fixed.rom_offset(Place { bank: 5, address: 0x4010 }) == 0xa010
}

test "a bank holds its first and last bytes, and no others" {
  expect two_fixed.holds(Place { bank: 3, address: 0x4000 }, 8192)
  expect not two_fixed.holds(Place { bank: 3, address: 0x4001 }, 8192)
  expect not two_fixed.holds(Place { bank: 3, address: 0x3fff }, 1)
  expect not two_fixed.holds(Place { bank: 6, address: 0x4000 }, 1)
}

test "code sees its own bank and the fixed ones" {
  expect [0, 1, 2, 3, 4].filter(bank => two_fixed.sees(3, bank)) == [0, 1, 3]
  expect [0, 1, 2, 3, 4].filter(bank => two_fixed.sees(0, bank)) == [0, 1]
}
