import ../rules/samples { art, at, code, layout_of, pin }

fn written(format: Format) -> Text? {
  write(layout_of([art("title_art", 256, at(3, 0x500)), code("boot", 10, pin(0, 0))]), format)
}

test "the table is in the order of the ROM image" {
  expect written(:plain) == """
    name       kind      bank  start  end    size  rom_offset  pinned
    boot       code      0     $0000  $0009  10    $000000     yes
    title_art  graphics  3     $0500  $05FF  256   $000D00     no

    """
  expect written(:csv)?.lines().last() == "title_art,graphics,3,0x0500,0x05FF,256,0x000D00,no"
}

test "source files get a bank, an address and a size for each piece" {
  expect (written(:assembly) else "").ends_with(
    "\n\ntitle_art_bank = 3\ntitle_art_addr = $0500\ntitle_art_size = 256\n"
  )
  expect (written(:c_header) else "").ends_with(
    "#define title_art_BANK 3\n#define title_art_ADDR 0x0500\n#define title_art_SIZE 256\n"
  )
}
