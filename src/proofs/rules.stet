// Ties the sums that `approve` checks to what a listener hears.
part of rules

pub spec fn outlast_overlaps(slots: [Slot], overlap: Int) -> Bool {
  every at, slot in slots {
    slot.seconds
      > (if at > 0 { overlap } else { 0 }) + (if at < slots.size - 1 { overlap } else { 0 })
  }
}

// The second at which the song before this one has ended.
spec fn first_second_alone(slots: [Slot], at: Int, overlap: Int) -> Int {
  if 0 < at < slots.size { slots[at].starts + overlap } else { 0 }
}

pub proof fn timing_suffices(slots: [Slot], gap: Gap) {
  require 1 <= slots.size <= 4,
    follows_cues(slots, gap.overlap),
    outlast_overlaps(slots, gap.overlap)
  claim each_is_heard_alone(slots)
  claim if slots[slots.size - 1].starts + slots[slots.size - 1].seconds == gap.seconds {
    fits_exactly(slots, gap)
  }

  prove every at in 0..slots.size {
    is_alone(slots, at, first_second_alone(slots, at, gap.overlap))
  }
}

pub proof fn timing_is_needed(slots: [Slot], gap: Gap) {
  require 1 <= slots.size <= 4, follows_cues(slots, gap.overlap)
  claim if fits_exactly(slots, gap) and each_is_heard_alone(slots) {
    outlast_overlaps(slots, gap.overlap)
      and slots[slots.size - 1].starts + slots[slots.size - 1].seconds == gap.seconds
  }

  if not fits_exactly(slots, gap) or not each_is_heard_alone(slots) { return }
  prove every slot in slots {
    is_on_air(slot.starts, slot.seconds, slot.starts) and slot.starts >= 0
  }

  prove every slot in slots {
    is_on_air(slot.starts, slot.seconds, slot.starts + slot.seconds - 1)
      and slot.starts + slot.seconds <= gap.seconds
  }

  prove any slot in slots { is_on_air(slot.starts, slot.seconds, gap.seconds - 1) }
  prove outlast_overlaps(slots, gap.overlap) by { cases slots.size }
}

proof fn cues_are_unique(a: [Slot], b: [Slot], cuts: [Cut], overlap: Int) {
  require plays_cuts(a, cuts),
    follows_cues(a, overlap),
    plays_cuts(b, cuts),
    follows_cues(b, overlap)
  claim a == b

  prove every at in 0..a.size { a[at].starts == b[at].starts }
}

pub proof fn apart_by_their_ends(slot: Slot, play: Play, spacing: Int) {
  require spacing >= 0
  claim keeps_apart(slot, play, spacing)
    == (play.starts + play.seconds + spacing <= slot.starts
      or slot.starts + slot.seconds + spacing <= play.starts)

  // These are the two seconds that are nearest each other.
  ours = max(slot.starts, min(play.starts, slot.starts + slot.seconds - 1))
  theirs = max(play.starts, min(ours, play.starts + play.seconds - 1))
  prove if keeps_apart(slot, play, spacing) { are_apart(ours, theirs, spacing) }
}

// Whether this slot is spaced from the log, and repeats no earlier one.
pub spec fn is_well_spaced_slot(slots: [Slot], at: Int, gap: Gap) -> Bool {
  slot = slots.get(at) else return false
  (every earlier in slots[..at] { are_strangers(slot.track, earlier.track) })
    and every play in gap.log { is_spaced_from(slot, play, gap) }
}

pub spec fn are_strangers(a: Track, b: Track) -> Bool {
  a.song_id != b.song_id and every name in a.performers { not b.performers.has(name) }
}

pub spec fn is_spaced_from(slot: Slot, play: Play, gap: Gap) -> Bool {
  (play.song_id != slot.track.song_id or keeps_apart(slot, play, gap.song_spacing))
    and every name in slot.track.performers {
      if play.performers.has(name) { keeps_apart(slot, play, gap.artist_spacing) }
    }
}
