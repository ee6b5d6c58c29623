const even = Score { waiting_bytes: 0, far_rate: 50, moves: 5, displaced: 2 }

test "Pack would sooner save a switch, and Fit in a piece that's placed" {
  quieter = Score { ..even, far_rate: 49, moves: 9, displaced: 9 }
  gentler = Score { ..even, far_rate: 900, moves: 9, displaced: 1 }
  expect quieter.beats(even, :fewest_switches) and even.beats(quieter, :fewest_moves)
  expect gentler.beats(even, :fewest_moves) and even.beats(gentler, :fewest_switches)
}

test "a waiting byte outweighs everything else, and a tie beats nothing" (goal: Goal) {
  expect even.beats(Score { waiting_bytes: 1, far_rate: 0, moves: 0, displaced: 0 }, goal)
  expect not even.beats(even, goal)
}

test "only what the goal cares most about is loosened" {
  expect even.loosened(:fewest_switches, 1.0, 40) == Score { ..even, far_rate: 63 }
  expect even.loosened(:fewest_moves, 1.0, 40) == Score { ..even, displaced: 5 }
}
