// The networks that the tests share.

import satslots { Network }

// A slot carries 62 bytes, and a plan can name everyone.
pub const small = Network {
  carriers: 1,
  slots_per_frame: 8,
  slot_bytes: 64,
  terminals: 8,
  max_plan_bytes: 48,
}

// A slot carries ten bytes, and a plan can name everyone.
pub const six_villages = Network {
  carriers: 2,
  slots_per_frame: 4,
  slot_bytes: 12,
  terminals: 6,
  max_plan_bytes: 100,
}

// A plan of 24 bytes names only a few of so many terminals.
pub const crowded = Network { ..six_villages, carriers: 4, terminals: 4_000, max_plan_bytes: 24 }

// A slot carries 126 bytes, and a plan can name everyone. README.md gives delays for this one.
pub const eight_villages = Network {
  carriers: 3,
  slots_per_frame: 24,
  slot_bytes: 128,
  terminals: 8,
  max_plan_bytes: 32,
}

// A slot carries 126 bytes, and a plan can name six terminals.
pub const six_places = Network {
  carriers: 2,
  slots_per_frame: 64,
  slot_bytes: 128,
  terminals: 200,
  max_plan_bytes: 24,
}

// A generated count that's small enough for slots and places to run out.
pub type Tight = Int where 1 <= it <= 12
