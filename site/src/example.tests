import ./packer/pack { pack }
import ./rules/edits
import ./rules/samples { art }
import ./rules/switching { switches }

// The best packing that's known has 296. The search sometimes ends on one with 300, which is about
// ten moves away from that.
test "packing the example saves over nine tenths of its switches, from any seed" {
  expect game().is_complete() and switches(game()) == 3516
  expect switches(pack(game(), :fewest_switches, seed: each(0..5))) <= 300
}

// On seven banks the example leaves 7,580 bytes free.
test "a level that there's no room for doesn't stop the rest of the example from being packed" {
  set_time_limit(120s)
  seven_banks = project_text.read(text.replace("pinned 7", "at 7").replace("8 x 8K", "7 x 8K"))
  overfull = edits.with_piece(pack(seven_banks, :fewest_moves), 99, art("tower_map", 8000))
  packed = pack(overfull, :fewest_switches, seed: each(0..2))
  expect packed.waiting() == [99]
  expect switches(packed) <= 300
}
