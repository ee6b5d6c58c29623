// The example in README.md. If this has to change, so does that.
import test_tabs { css, open_tab }
import ./visit { open_project_text, pack_with, status }

with test_tabs

test "the README's game goes from text, through Pack, to the table that's shown there" {
  set_time_limit(120s)
  tab = open_tab("/")
  open_project_text(tab)
  tab.type(
    "Project text",
    """
      cartridge 3 x 1K fixed 1
      code main 900 pinned 0:$0000    # 900 bytes, at address 0 of bank 0
        calls player 60               # times a second
        fetches waltz 1
      code player 500
        reads sprites
        calls physics 120
      code physics 200
      graphics sprites 256 align 256
      music waltz 900 pinned 2:$0400
      """,
  )
  tab.click("Save")
  expect tab.texts(css("#shelf .piece-link")) == ["player", "physics", "sprites"]

  pack_with(tab, "Pack")
  expect status(tab) == "Everything fits, with 122 switches a second. 3 pieces moved."
  tab.click("Placement table")
  tab.click("Copy code")
  expect tab.copied() == """
    name     kind      bank  start  end    size  rom_offset  pinned
    main     code      0     $0000  $0383  900   $000000     yes
    player   code      1     $0400  $05F3  500   $000400     no
    sprites  graphics  1     $0600  $06FF  256   $000600     no
    physics  code      1     $0700  $07C7  200   $000700     no
    waltz    music     2     $0400  $0783  900   $000800     yes

    """
}
