// The library, arranged for the search of one gap. Times are in seconds from the start of the gap.
part proofs/stock

import ./mixes { Mix, count_down }
import ./promises { Opening, Position }
import ./rules { Gap, Play, Slot, Track, max_songs }
import ./seconds { Length }
import ./targets { Kind }

pub data Item { track: Track, kind: Kind }

// A number that stands for a song or a performer. A fill has each at most once.
pub type Mark = Size
type Marked = song(Int) | performer(Text)

// What a shelf's items have in common.
pub data Label { kind: Kind, position: Position }

pub data Shelf {
  label: Label,
  items_by_length: Map<Length, List<Size>> = Map(),  // By each length that they can be played for.
  leads: List<Mark> = [],  // Their different first marks, up to as many as a fill could need.
}

type Span { from: Int, to: Int }

pub type Stock {
  pub readonly gap: Gap,
  pub readonly opening: Opening,
  pub readonly shelves: List<Shelf>,
  pub readonly mixes: List<Mix>,
  pub readonly marks: List<List<Mark>>,  // For each item: its performers, and then its song.
  off_air: List<List<Span>>,             // For each mark: when the log rules it out.
  pub readonly library: ProofOnly<List<Item>>,
  numbers: ProofOnly<Map<Marked, Mark>>,
}
  claim count_down(@mixes)
  claim every shelf in @shelves { is_all_playable(shelf, @library) }
  claim every shelf in @shelves { keeps_promise(shelf, @library, @opening.song_id) }
  claim @marks.size == @library.size
  claim every index, item in @library { has_every_mark(@marks[index], item.track, @numbers) }
  claim every play in @gap.log { has_every_span(@off_air, play, @numbers, @gap) }

// Items are known by their index in `library`, and the shelves keep them in that order.
pub fn Stock.of(library: [Item], gap: Gap, opens_with: Int? = none) -> Stock {
  var numbers = Map<Marked, Mark>(), marks = List<List<Mark>>()
  for index, item in library {
    invariant marks.size == index

    marks.push(marks_of(item.track, edit numbers))
  }

  off_air = off_air_spans(numbers, gap)
  opening = Opening.of(opens_with, library, marks)
  shelves = shelve(library, marks, off_air, gap, opening)
  lengths = shelves.map(shelf => shelf.items_by_length.keys())
  Stock {
    gap,
    opening,
    shelves,
    mixes: mixes.all(lengths, mixes.longest_total(gap)),
    marks,
    off_air,
    library: proof_only(library),
    numbers: proof_only(numbers),
  }
}

// Gives a number to each of the track's marks that's new.
fn marks_of(track: Track, edit numbers: Map<Marked, Mark>) -> List<Mark> {
  claim has_every_mark(result, track, numbers)
  claim every marked, mark in old numbers { numbers.get(marked) == some(mark) }

  var marks = List<Mark>()
  all_marked = marked_by(track.song_id, track.performers)
  for at, marked in all_marked {
    invariant every done in all_marked[..at] { has_mark(marks, done, numbers) }

    unused = numbers.size
    marks.push(numbers.get_or_insert(marked, unused))
  }

  marks
}

fn marked_by(song_id: Int, performers: [Text]) -> List<Marked> {
  claim result.has(:song(song_id))
  claim every name in performers { result.has(:performer(name)) }

  performers.map(name => Marked.performer(name)) + [Marked.song(song_id)]
}

// An item or a length that can't be played in this gap is left out, or the search would spend its
// effort on mixes that need it.
fn shelve(
  library: [Item],
  marks: [List<Mark>],
  off_air: [List<Span>],
  gap: Gap,
  opening: Opening,
) -> List<Shelf> {
  claim every shelf in result { is_all_playable(shelf, library) }
  claim every shelf in result { keeps_promise(shelf, library, opening.song_id) }

  var shelves = Map<Label, Shelf>()
  for index, item in library {
    invariant are_well_shelved(shelves, library, opening.song_id)

    if not item.track.suits_mornings { continue }
    position = opening.position_of(item, marks[index]) else continue
    label = Label { kind: item.kind, position }
    room = room_at(position, marks[index].flat_map(mark => off_air[mark]), gap)
    for length in Set.of([item.track.seconds] + item.track.fade_points) {
      invariant are_well_shelved(shelves, library, opening.song_id)

      if length > room { continue }
      edit shelf = shelves.get_or_insert_by(label, () => Shelf { label })
      shelf.items_by_length.get_or_insert(length, []).push(index)
      if shelf.leads.size < max_songs { shelf.leads.push_unique(marks[index][0]) }
    }
  }

  shelves.values()
}

// Returns the longest that an item can play in this position, if the spans keep it off the air.
fn room_at(position: Position, spans: [Span], gap: Gap) -> Int {
  match position {
    :first => clear_time_at_start(spans, gap)
    :anywhere | :later => longest_clear_time(spans, gap)
  }
}

// Returns the most seconds in a row that are in the gap and in none of the spans.
fn longest_clear_time(spans: [Span], gap: Gap) -> Int {
  var longest = 0, clear_from = 0
  for span in spans.sorted_by(span => span.from) {
    longest = max(longest, min(span.from, gap.seconds) - clear_from)
    clear_from = max(clear_from, span.to)
  }

  max(longest, gap.seconds - clear_from)
}

// Returns the seconds of the gap that come before any of the spans, which all reach into it.
fn clear_time_at_start(spans: [Span], gap: Gap) -> Int {
  spans.map(span => max(span.from, 0)).min() else gap.seconds
}

fn off_air_spans(numbers: Map<Marked, Mark>, gap: Gap) -> List<List<Span>> {
  claim every play in gap.log { has_every_span(result, play, numbers, gap) }

  var spans = List.filled(numbers.size, List<Span>())
  for play in gap.log { add_spans(edit spans, play, numbers, gap) }

  spans
}

fn add_spans(edit spans: List<List<Span>>, play: Play, numbers: Map<Marked, Mark>, gap: Gap) {
  claim has_every_span(spans, play, numbers, gap)
  claim keeps_spans(spans, old spans)

  all_marked = marked_by(play.song_id, play.performers)
  for at, marked in all_marked {
    invariant every done in all_marked[..at] { has_span(spans, play, done, numbers, gap) }

    mark = numbers.get(marked) else continue
    spacing = match marked {
      :song(_) => gap.song_spacing
      :performer(_) => gap.artist_spacing
    }

    span = Span { from: play.starts - spacing, to: play.starts + play.seconds + spacing }
    if span.from < gap.seconds and span.to > 0 { spans[mark].push(span) }
  }
}

// Whether the log lets this item be on air from `starts` until `ends`.
pub fn Stock.is_clear(self, item: Size, starts: Int, ends: Int) -> Bool {
  claim if result { @avoids_spans(item, starts, ends) }

  @marks[item].all(mark => @off_air[mark].all(span => ends <= span.from or span.to <= starts))
}

pub fn Stock.song_mark(self, item: Size) -> Mark {
  @marks[item].last() else panic("an item's marks end with its song")
}

// Each song needs an artist of its own. The search would find that out too, but only slowly.
pub fn Stock.has_artists_for(self, mix: Mix) -> Bool {
  Set.of(mix.shelves.flat_map(shelf => @shelves[shelf].leads)).size >= mix.shelves.size
}

// Whether the mix has the promised song just once, if there is one.
pub fn Stock.has_opening_for(self, mix: Mix) -> Bool {
  mix.shelves.count(shelf => @shelves[shelf].label.position is :first) == @opening.fixed_songs()
}
