// The library, arranged for the search of one gap. Times are in seconds from the start of the gap.
part proofs/stock

import ./mixes { Mix, count_down }
import ./rules { Gap, Play, Slot, Track, max_songs }
import ./seconds { Length }
import ./targets { Kind }

pub data Item { track: Track, kind: Kind }

// A number that stands for a song or a performer. A fill has each at most once.
pub type Mark = Size
type Marked = song(Int) | performer(Text)

// The items of one kind. A promised song has a shelf to itself, and then no other can open a fill.
pub data Shelf {
  kind: Kind,
  can_open: Bool,
  items_by_length: Map<Length, List<Size>> = Map(),  // By each length that they can be played for.
  leads: List<Mark> = [],  // Their different first marks, up to as many as a fill could need.
}

type Span { from: Int, to: Int }

pub type Stock {
  pub readonly gap: Gap,
  pub readonly opens_with: Int?,  // The id of the song that's been promised, if one has.
  pub readonly shelves: List<Shelf>,
  pub readonly mixes: List<Mix>,
  pub readonly marks: List<List<Mark>>,  // For each item: its performers, and then its song.
  off_air: List<List<Span>>,             // For each mark: when the log rules it out.
  pub readonly library: ProofOnly<List<Item>>,
  numbers: ProofOnly<Map<Marked, Mark>>,
}
  claim count_down(@mixes)
  claim every shelf in @shelves { is_all_playable(shelf, @library) }
  claim every shelf in @shelves { keeps_promise(shelf, @library, @opens_with) }
  claim @marks.size == @library.size
  claim every index, item in @library { has_every_mark(@marks[index], item.track, @numbers) }
  claim every play in @gap.log { has_every_span(@off_air, play, @numbers, @gap) }

// Items are known by their index in `library`, and the shelves keep them in that order.
pub fn Stock.of(library: [Item], gap: Gap, opens_with: Int? = none) -> Stock {
  var numbers = Map<Marked, Mark>(), marks = List<List<Mark>>()
  for index, item in library {
    invariant marks.size == index

    marks.push(marks_of(item.track, edit numbers))
  }

  off_air = off_air_spans(numbers, gap)
  shelves = shelve(library, marks, off_air, gap, opens_with)
  lengths = shelves.map(shelf => shelf.items_by_length.keys())
  Stock {
    gap,
    opens_with,
    shelves,
    mixes: mixes.all(lengths, mixes.longest_total(gap)),
    marks,
    off_air,
    library: proof_only(library),
    numbers: proof_only(numbers),
  }
}

// Gives a number to each of the track's marks that's new.
fn marks_of(track: Track, edit numbers: Map<Marked, Mark>) -> List<Mark> {
  claim has_every_mark(result, track, numbers)
  claim every marked, mark in old numbers { numbers.get(marked) == some(mark) }

  var marks = List<Mark>()
  all_marked = marked_by(track.song_id, track.performers)
  for at, marked in all_marked {
    invariant every done in all_marked[..at] { has_mark(marks, done, numbers) }

    unused = numbers.size
    marks.push(numbers.get_or_insert(marked, unused))
  }

  marks
}

fn marked_by(song_id: Int, performers: [Text]) -> List<Marked> {
  claim result.has(:song(song_id))
  claim every name in performers { result.has(:performer(name)) }

  performers.map(name => Marked.performer(name)) + [Marked.song(song_id)]
}

// A length that can't be played anywhere in the gap is left out, or the search would spend its
// effort on mixes that need it. So are a promised song's lengths that can't open the gap, and the
// items that could never follow it.
fn shelve(
  library: [Item],
  marks: [List<Mark>],
  off_air: [List<Span>],
  gap: Gap,
  opens_with: Int?,
) -> List<Shelf> {
  claim every shelf in result { is_all_playable(shelf, library) }
  claim every shelf in result { keeps_promise(shelf, library, opens_with) }

  taken = promised_marks(library, marks, opens_with)
  var shelves = Map<(Kind, Bool), Shelf>()
  for index, item in library {
    invariant every _, each in shelves { is_all_playable(each, library) }
    invariant every label, each in shelves {
      each.can_open == label.1 and keeps_promise(each, library, opens_with)
    }

    if not item.track.suits_mornings { continue }
    is_promised = opens_with == some(item.track.song_id)
    can_open = is_promised or opens_with is none
    if not can_open and marks[index].any(mark => taken.has(mark)) { continue }

    key = (item.kind, can_open)
    spans = marks[index].flat_map(mark => off_air[mark])
    room = if is_promised {
      clear_time_at_start(spans, gap)
    } else {
      longest_clear_time(spans, gap)
    }

    for length in Set.of([item.track.seconds] + item.track.fade_points) {
      invariant every _, each in shelves { is_all_playable(each, library) }
      invariant every label, each in shelves {
        each.can_open == label.1 and keeps_promise(each, library, opens_with)
      }

      if length > room { continue }
      edit shelf = shelves.get_or_insert_by(key, () => Shelf { kind: item.kind, can_open })
      shelf.items_by_length.get_or_insert(length, []).push(index)
      if shelf.leads.size < max_songs { shelf.leads.push_unique(marks[index][0]) }
    }
  }

  shelves.values()
}

// Returns the marks that the promised song has in every edit.
fn promised_marks(library: [Item], marks: [List<Mark>], opens_with: Int?) -> Set<Mark> {
  song_id = opens_with else return Set()
  var common: List<Mark>? = none
  for index, item in library {
    if item.track.song_id != song_id { continue }
    common = (common else marks[index]).filter(mark => marks[index].has(mark))
  }

  Set.of(common else [])
}

// Returns the most seconds in a row that are in the gap and in none of the spans.
fn longest_clear_time(spans: [Span], gap: Gap) -> Int {
  var longest = 0, clear_from = 0
  for span in spans.sorted_by(span => span.from) {
    longest = max(longest, min(span.from, gap.seconds) - clear_from)
    clear_from = max(clear_from, span.to)
  }

  max(longest, gap.seconds - clear_from)
}

// Returns the seconds of the gap that come before any of the spans, which all reach into it.
fn clear_time_at_start(spans: [Span], gap: Gap) -> Int {
  spans.map(span => max(span.from, 0)).min() else gap.seconds
}

fn off_air_spans(numbers: Map<Marked, Mark>, gap: Gap) -> List<List<Span>> {
  claim every play in gap.log { has_every_span(result, play, numbers, gap) }

  var spans = List.filled(numbers.size, List<Span>())
  for play in gap.log { add_spans(edit spans, play, numbers, gap) }

  spans
}

fn add_spans(edit spans: List<List<Span>>, play: Play, numbers: Map<Marked, Mark>, gap: Gap) {
  claim has_every_span(spans, play, numbers, gap)
  claim keeps_spans(spans, old spans)

  all_marked = marked_by(play.song_id, play.performers)
  for at, marked in all_marked {
    invariant every done in all_marked[..at] { has_span(spans, play, done, numbers, gap) }

    mark = numbers.get(marked) else continue
    spacing = match marked {
      :song(_) => gap.song_spacing
      :performer(_) => gap.artist_spacing
    }

    span = Span { from: play.starts - spacing, to: play.starts + play.seconds + spacing }
    if span.from < gap.seconds and span.to > 0 { spans[mark].push(span) }
  }
}

// Whether the log lets this item be on air from `starts` until `ends`.
pub fn Stock.is_clear(self, item: Size, starts: Int, ends: Int) -> Bool {
  claim if result { @avoids_spans(item, starts, ends) }

  @marks[item].all(mark => @off_air[mark].all(span => ends <= span.from or span.to <= starts))
}

pub fn Stock.song_mark(self, item: Size) -> Mark {
  @marks[item].last() else panic("an item's marks end with its song")
}

// Each song needs an artist of its own. The search would find that out too, but only slowly.
pub fn Stock.has_artists_for(self, mix: Mix) -> Bool {
  Set.of(mix.shelves.flat_map(shelf => @shelves[shelf].leads)).size >= mix.shelves.size
}

// Whether the mix has the promised song just once, if there is one.
pub fn Stock.has_opening_for(self, mix: Mix) -> Bool {
  @opens_with is none or mix.shelves.count(shelf => @shelves[shelf].can_open) == 1
}
