// The calls and fetches at which the game's code has to switch banks, as CSV.
import ../rules/layout { Layout }
import ../rules/switching { FarLink, far_links, links_that_switch, switches_in_play }

pub fn write(layout: Layout) -> Text {
  claim result
    == "from,to,kind,bank,switches\n".bytes
      + listed(layout).map(link => entry(layout, link)).join("")

  "from,to,kind,bank,switches\n{listed(layout).map(link => line_for(layout, link)).join("")}"
}

fn listed(layout: Layout) -> List<FarLink> {
  claim is_permutation(result, links_that_switch(layout))
  claim result.sum(link => link.switches) == switches_in_play(layout)
  claim every i in 1..result.size { may_precede(layout, result[i - 1], result[i]) }

  far_links(layout).sorted_by(
    link => (-link.switches, layout.pieces[link.from].name[..], layout.pieces[link.to].name[..])
  )
}

// A name is a plain label, so no cell needs quoting.
fn line_for(layout: Layout, link: FarLink) -> Text {
  (from, to) = (layout.pieces[link.from], layout.pieces[link.to])
  "{from.name},{to.name},{link.kind.name},{link.bank},{link.switches}\n"
}

spec fn entry(layout: Layout, link: FarLink) -> [u8] {
  kind = if link.kind == :call { "call" } else { "fetch" }
  "{layout.pieces[link.from].name},{layout.pieces[link.to].name},{kind},{link.bank},{link.switches}\n"
}

// The costliest come first, and ties go by the code's name and then by its target's.
spec fn may_precede(layout: Layout, a: FarLink, b: FarLink) -> Bool {
  if a.switches != b.switches { return a.switches > b.switches }
  (from_a, from_b) = (layout.pieces[a.from].name, layout.pieces[b.from].name)
  if from_a != from_b { return from_a < from_b }
  layout.pieces[a.to].name <= layout.pieces[b.to].name
}
