// Ties the sums that `approve` checks to what a listener hears.
part of rules

spec fn outlast_overlaps(slots: [Slot], overlap: Int) -> Bool {
  every at, slot in slots {
    slot.seconds
      > (if at > 0 { overlap } else { 0 }) + (if at < slots.size - 1 { overlap } else { 0 })
  }
}

// The second at which the song before this one has ended.
spec fn first_second_alone(slots: [Slot], at: Int, overlap: Int) -> Int {
  if 0 < at < slots.size { slots[at].starts + overlap } else { 0 }
}

proof fn timing_suffices(slots: [Slot], gap: Gap) {
  require 1 <= slots.size <= 4,
    follows_cues(slots, gap.overlap),
    outlast_overlaps(slots, gap.overlap)
  claim each_is_heard_alone(slots)
  claim if slots[slots.size - 1].starts + slots[slots.size - 1].seconds == gap.seconds {
    fits_exactly(slots, gap)
  } by {
    cases slots.size
  }

  prove every at in 0..slots.size {
    is_alone(slots, at, first_second_alone(slots, at, gap.overlap))
  } by {
    cases slots.size
  }
}
