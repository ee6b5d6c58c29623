import ../rules/empty_banks { without_empty_banks }
import ./project_text

fn said_of(lines: [Str]) -> Text {
  before = project_text.read(lines.join("\n"))
  describe_drop(before, without_empty_banks(before))
}

test "it counts the banks that were dropped, and not the fixed ones that are empty" {
  song = "music song 9 at 2:$0800"
  expect said_of(["cartridge 6 x 1K fixed 2", song]) == "3 empty banks were dropped."
  expect said_of(["cartridge 4 x 1K fixed 2", song]) == "1 empty bank was dropped."
  expect said_of(["cartridge 3 x 1K fixed 2", song]) == "There's nothing to drop."
}

test "the one switchable bank isn't blamed on a pin in a fixed bank" {
  main = "code main 9 pinned 0:$0000"
  why = "1 empty bank stays, since a cartridge needs one switchable bank."
  expect said_of(["cartridge 4 x 1K fixed 1", main]) == "2 empty banks were dropped. {why}"
  expect said_of(["cartridge 2 x 1K fixed 1", main]) == "There's nothing to drop. {why}"
}

test "the highest pin is named, if it keeps an empty bank" {
  (low, high) = ("music low 9 pinned 1:$0400", "music high 9 pinned 4:$0400")
  why = "2 empty banks stay, since high is pinned in bank 4, and pins never shift."
  expect said_of(["cartridge 8 x 1K fixed 1", low, high, "music top 9 at 7:$0400"])
    == "2 empty banks were dropped. {why}"
  expect said_of(["cartridge 5 x 1K fixed 1", high, low]) == "There's nothing to drop. {why}"
  expect said_of(["cartridge 5 x 1K fixed 1", low]) == "3 empty banks were dropped."
}
