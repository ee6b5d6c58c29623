// The tabs below the board.
import widgets/tabs
import ./piece_sheet { PieceSheet }
import ./placement_sheet { PlacementSheet }

table Sheet | label: Str {
  pieces    | "Pieces"
  placement | "Placement table"
}

pub view Sheets() {
  var shown = Sheet.pieces

  <section class="sheets">
    <tabs.Tabs
      id="sheets"
      aria-label="Lists"
      items={Sheet.all}
      selected={@shown}
      on.select={@shown = value}
    >
      view label(sheet) { {sheet.label} }
    </tabs.Tabs>
    <tabs.Panel id="sheets" class="stack">
      match @shown {
        :pieces => <PieceSheet/>
        :placement => <PlacementSheet/>
      }
    </tabs.Panel>
  </section>
}
