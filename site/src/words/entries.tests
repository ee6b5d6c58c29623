import ./numbers { place_text }

test "every address and every bank reads back as it's written" {
  for address in 0..address_space {
    written = Place { bank: address % max_banks, address }
    expect place(place_text(written)) == written
  }
}
