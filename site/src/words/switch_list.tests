import ../rules/generated { any_project }
import ../rules/samples { art, at, code, jukebox, layout_of }
import ../rules/switching { switches }

test "the list has a line for each call and fetch that switches" {
  expect write(jukebox()) == """
    from,to,kind,bank,switches
    player,waltz,fetch,2,120
    player,intro,fetch,1,10
    player,mixer,call,2,10

    """
  expect write(layout_of([])) == "from,to,kind,bank,switches\n"
}

test "ties go by the code and then its target, in ASCII order" {
  to_all: List<(Int, Int)> = [(3, 500), (4, 500), (5, 500)]
  layout = layout_of([
    code("a1", 1, at(0, 0), fetches: [(3, 500), (4, 9)]),
    code("a", 1, at(0, 1), fetches: to_all),
    code("Z", 1, at(0, 2), fetches: [(3, 500)]),
    art("song9", 1, at(1, 1024)),
    art("song10", 1, at(2, 1024)),
    art("_song", 1, at(3, 1024)),
  ])
  expect write(layout).lines()[1..] == [
    "Z,song9,fetch,1,1000",
    "a,_song,fetch,3,1000",
    "a,song10,fetch,2,1000",
    "a,song9,fetch,1,1000",
    "a1,song9,fetch,1,1000",
    "a1,song10,fetch,2,18",
  ]
}

test "any project's list has what its pieces say, and adds up to its total" (seed: u32) {
  layout = any_project(seed)
  var wanted = List<Text>()
  for _, piece in layout.pieces {
    links = piece.calls.map(it => (it.callee, "call", it.rate))
      + piece.fetches.map(it => (it.target, "fetch", it.rate))
    for (id, kind, rate) in links {
      here = piece.place() else continue
      there = layout.pieces[id].place() else continue
      if there.bank == here.bank or there.bank < layout.cartridge.fixed_count { continue }
      wanted.push("{piece.name},{layout.pieces[id].name},{kind},{there.bank},{2 * rate}")
    }
  }

  lines = write(layout).lines()[1..].map(line => "{line}")
  expect lines.sorted() == wanted.sorted()
  expect lines.sum(line => line.cut_last(',').1?.to_int() else -1) == switches(layout)
}
