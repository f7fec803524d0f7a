// What may go on air in a gap. The search proposes cuts, and only `approve` can make them a Fill.
// Times are in seconds from the start of the gap.
part proofs/rules

import ./seconds { Length, Overlap }

pub const max_songs = 4

// An edit of a song. Its performers are the song's artists and everyone who is featured on the song
// or on this edit, each as a `names.key`.
pub data Track {
  edit_id: Int,
  song_id: Int,
  performers: List<Text>,
  seconds: Length,
  fade_points: List<Length>,
  suits_mornings: Bool,
}

// A play in the log, which may be before, during or after the gap.
pub data Play { song_id: Int, performers: List<Text>, starts: Int, seconds: Length }

pub data Gap {
  seconds: Length,
  overlap: Overlap,
  artist_spacing: Size,
  song_spacing: Size,
  log: List<Play>,
}

// A track that's played for this many seconds.
pub data Cut { track: Track, seconds: Length }

pub data Slot { track: Track, starts: Int, seconds: Length }

pub type Fill { pub readonly slots: List<Slot> }

// Returns the cuts with their start times, or none if playing them in this order breaks a rule.
pub fn approve(cuts: [Cut], gap: Gap) -> Fill? {
  claim if result is some(fill) { keeps_rules(fill.slots, gap) }

  // The rules can't be met by swapping a track or moving its fade.
  claim if result is some(fill) { plays_cuts(fill.slots, cuts) }

  // Nothing that could go on air is refused.
  claim every lawful: List<Slot> {
    if plays_cuts(lawful, cuts) and keeps_rules(lawful, gap) { result is not none }
  }

  claim never panics

  if not (1 <= cuts.size <= max_songs) { return none }

  slots = lay_out(cuts, gap.overlap)
  prove every lawful: List<Slot> {
    if plays_cuts(lawful, cuts) and follows_cues(lawful, gap.overlap) { lawful == slots }
  } by {
    cues_are_unique(lawful, slots, cuts, gap.overlap)
  }

  if is_timed_right(slots, gap) and are_permitted_and_spaced(slots, gap) {
    Fill { slots }
  } else {
    none
  }
}

pub fn lay_out(cuts: [Cut], overlap: Overlap) -> List<Slot> {
  claim plays_cuts(result, cuts) and follows_cues(result, overlap)

  var slots = List<Slot>()
  for cut in cuts {
    starts = if slots.last() is some(before) { before.ends() - overlap } else { 0 }
    slots.push(Slot { track: cut.track, starts, seconds: cut.seconds })
  }

  slots
}

pub fn is_timed_right(slots: [Slot], gap: Gap) -> Bool {
  require 1 <= slots.size <= max_songs
  proved require follows_cues(slots, gap.overlap)
  claim result == (fits_exactly(slots, gap) and each_is_heard_alone(slots))

  // The tests below ask no more than the rules do.
  proof timing_is_needed(slots, gap)
  for at, slot in slots {
    fade_in = if at > 0 { gap.overlap } else { 0 }
    fade_out = if at < slots.size - 1 { gap.overlap } else { 0 }
    if slot.seconds <= fade_in + fade_out { return false }
  }

  proof timing_suffices(slots, gap)
  slots[slots.size - 1].ends() == gap.seconds
}

fn are_permitted_and_spaced(slots: [Slot], gap: Gap) -> Bool {
  claim result
    == (fades_where_permitted(slots)
      and suits_mornings(slots)
      and spaces_artists(slots, gap)
      and spaces_songs(slots, gap))

  slots.all(slot => slot.is_permitted_cut()) and find_too_soon(slots, gap) is none
}

// Returns the position of the first slot that's too near a play, or repeats an earlier slot.
pub fn find_too_soon(slots: [Slot], gap: Gap) -> Size? {
  claim if result is some(first) {
    first < slots.size and not is_well_spaced_slot(slots, first, gap)
  }

  claim every at in 0..(result else slots.size) { is_well_spaced_slot(slots, at, gap) }

  for at, slot in slots {
    if gap.log.any(play => slot.is_too_near(play, gap)) { return at }
    if slots[..at].any(earlier => earlier.track.repeats(slot.track)) { return at }
  }

  none
}

fn Slot.ends(self) -> Int { @starts + @seconds }

// Whether the edit suits mornings, and may be stopped here. To be playable it also can't be
// withdrawn, which a Track doesn't say.
pub fn Slot.is_permitted_cut(self) -> Bool {
  @track.suits_mornings and (@seconds == @track.seconds or @track.fade_points.has(@seconds))
}

fn Slot.is_too_near(self, play: Play, gap: Gap) -> Bool {
  if @is_within(play, gap.song_spacing) and play.song_id == @track.song_id { return true }
  @is_within(play, gap.artist_spacing) and @track.performers.any(name => play.performers.has(name))
}

fn Slot.is_within(self, play: Play, spacing: Size) -> Bool {
  claim result == not keeps_apart(self, play, spacing)

  proof apart_by_their_ends(self, play, spacing)
  @starts - spacing - play.seconds < play.starts < @ends() + spacing
}

fn Track.repeats(self, other: Track) -> Bool {
  @song_id == other.song_id or @performers.any(name => other.performers.has(name))
}

// ## The specification
// These are written from the listener's side, and call none of the code above.

pub spec fn keeps_rules(slots: [Slot], gap: Gap) -> Bool {
  fits_exactly(slots, gap)
    and follows_cues(slots, gap.overlap)
    and each_is_heard_alone(slots)
    and fades_where_permitted(slots)
    and suits_mornings(slots)
    and spaces_artists(slots, gap)
    and spaces_songs(slots, gap)
}

spec fn is_on_air(starts: Int, seconds: Int, second: Int) -> Bool {
  starts <= second < starts + seconds
}

pub spec fn fits_exactly(slots: [Slot], gap: Gap) -> Bool {
  1 <= slots.size <= 4
    and slots.sum(slot => slot.seconds) - (slots.size - 1) * gap.overlap == gap.seconds
    // There's music in every second of the gap, and none over the interview or the bulletin.
    and every second: Int {
      (0 <= second < gap.seconds)
        == any slot in slots { is_on_air(slot.starts, slot.seconds, second) }
    }
}

// The first song starts with the gap, and each other one overlap before the last one ends.
pub spec fn follows_cues(slots: [Slot], overlap: Int) -> Bool {
  every at, slot in slots {
    slot.starts == if at == 0 { 0 } else { slots[at - 1].starts + slots[at - 1].seconds - overlap }
  }
}

spec fn is_alone(slots: [Slot], at: Int, second: Int) -> Bool {
  every other, slot in slots {
    is_on_air(slot.starts, slot.seconds, second) == (other == at)
  }
}

pub spec fn each_is_heard_alone(slots: [Slot]) -> Bool {
  every at in 0..slots.size {
    any second: Int { is_alone(slots, at, second) }
  }
}

pub spec fn plays_cuts(slots: [Slot], cuts: [Cut]) -> Bool {
  slots.size == cuts.size and every at, slot in slots {
    slot.track == cuts[at].track and slot.seconds == cuts[at].seconds
  }
}

pub spec fn fades_where_permitted(slots: [Slot]) -> Bool {
  every slot in slots {
    slot.seconds == slot.track.seconds or slot.track.fade_points.has(slot.seconds)
  }
}

pub spec fn suits_mornings(slots: [Slot]) -> Bool {
  every slot in slots { slot.track.suits_mornings }
}

spec fn are_apart(ours: Int, theirs: Int, spacing: Int) -> Bool {
  ours - theirs > spacing or theirs - ours > spacing
}

// Between any second of the slot and any second of the play, at least `spacing` others go by.
pub spec fn keeps_apart(slot: Slot, play: Play, spacing: Int) -> Bool {
  every ours in slot.starts..slot.starts + slot.seconds {
    every theirs in play.starts..play.starts + play.seconds { are_apart(ours, theirs, spacing) }
  }
}

pub spec fn spaces_artists(slots: [Slot], gap: Gap) -> Bool {
  every at, slot in slots {
    every name in slot.track.performers {
      (every earlier in slots[..at] { not earlier.track.performers.has(name) })
        and every play in gap.log {
          if play.performers.has(name) { keeps_apart(slot, play, gap.artist_spacing) }
        }
    }
  }
}

pub spec fn spaces_songs(slots: [Slot], gap: Gap) -> Bool {
  every at, slot in slots {
    (every earlier in slots[..at] { earlier.track.song_id != slot.track.song_id })
      and every play in gap.log {
        if play.song_id == slot.track.song_id { keeps_apart(slot, play, gap.song_spacing) }
      }
  }
}
