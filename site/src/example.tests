import ./packer/pack { pack }
import ./rules/switching { switches }

// The best packing that's known has 296. The search sometimes ends on one with 300, which is about
// ten moves away from that.
test "packing the example saves over nine tenths of its switches, from any seed" {
  expect game().is_complete() and switches(game()) == 3516
  expect switches(pack(game(), :fewest_switches, seed: each(0..5))) <= 300
}
