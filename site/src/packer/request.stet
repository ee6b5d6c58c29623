// What a press of Pack or Fit in asks of the packer.

// What matters most, once as much as possible is on the cartridge. The other breaks ties.
pub type Goal = fewest_switches | fewest_moves

// The seed of the first press on a page that's just been opened. Each later press has the next.
pub const first_seed = 0
