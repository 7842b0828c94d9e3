// Walker's alias method, which turns 32 random bits into one of 32 weighted outcomes by a single
// lookup. It works in integers, so each outcome gets exactly its weight's number of draws.

pub const outcomes = 32
pub const total_weight = 1 << 32
const slot_weight = total_weight / outcomes

// A draw's low five bits choose a slot, and so an entry. The entry's upper bits say how many of the
// slot's draws give the slot's own outcome, and its low five are the outcome that gets the rest.
pub fn entries(weights: [Int; outcomes]) -> [u32; outcomes] {
  require weights.all(weight => 0 <= weight <= total_weight), weights.sum() == total_weight

  var slots = [u32(0); outcomes], left = weights
  var open = List.filled_by(outcomes, slot => slot)
  while open.find_where(slot => left[slot] < slot_weight) is some(at) {
    light = open.remove(at)
    heavy = open.max_by(slot => left[slot]) else panic("the weights average one slot each")
    slots[light] = u32(left[light] * outcomes + heavy)
    left[heavy] -= slot_weight - left[light]
  }

  // What's left fills its slots exactly, so each is its own alias.
  for slot in open { slots[slot] = u32(slot) }
  slots
}

pub inline fn slot_of(draw: u32) -> u32 {
  claim result < outcomes

  draw & (outcomes - 1)
}

// `entry` has to be the one in the draw's slot.
pub inline fn outcome(draw: u32, entry: u32) -> u32 {
  claim result < outcomes

  slot_of(if (draw | (outcomes - 1)) < entry { draw } else { entry })
}
