// The library, arranged for the search of one gap. Times are in seconds from the start of the gap.
part proofs/stock

import ./mixes { Mix, count_down }
import ./promises { Opening, Position }
import ./rules { Gap, Play, Slot, Track, max_songs }
import ./seconds { Length }
import ./targets { Kind }

pub data Item { track: Track, kind: Kind }

// A tag is a number that stands for a song or a performer. A fill has each at most once.
pub type Tag = Size
type Tagged = song(Int) | performer(Text)

// What a shelf's items have in common.
pub data Label { kind: Kind, position: Position }

pub data Shelf {
  label: Label,
  items_by_length: Map<Length, List<Size>> = Map(),  // By each length that they can be played for.
  leads: List<Tag> = [],  // Their different first tags, up to as many as a fill could need.
}

type Span { from: Int, to: Int }

pub type Stock {
  pub readonly gap: Gap,
  pub readonly opening: Opening,
  pub readonly shelves: List<Shelf>,
  pub readonly mixes: List<Mix>,
  pub readonly tags: List<List<Tag>>,  // For each item: its performers, and then its song.
  off_air: List<List<Span>>,           // For each tag: when the log rules it out.
  pub readonly library: ProofOnly<List<Item>>,
  numbers: ProofOnly<Map<Tagged, Tag>>,
}
  claim count_down(@mixes)
  claim every shelf in @shelves { has_only_permitted_cuts(shelf, @library) }
  claim every shelf in @shelves { keeps_promise(shelf, @library, @opening.song_id) }
  claim @tags.size == @library.size
  claim every index, item in @library { has_every_tag(@tags[index], item.track, @numbers) }
  claim every play in @gap.log { has_every_span(@off_air, play, @numbers, @gap) }

// Items are known by their index in `library`, and the shelves keep them in that order.
pub fn Stock.of(library: [Item], gap: Gap, opens_with: Int? = none) -> Stock {
  var numbers = Map<Tagged, Tag>(), tags = List<List<Tag>>()
  for index, item in library {
    invariant tags.size == index

    tags.push(tags_of(item.track, edit numbers))
  }

  off_air = off_air_spans(numbers, gap)
  opening = Opening.of(opens_with, library, tags)
  shelves = shelve(library, tags, off_air, gap, opening)
  lengths = shelves.map(shelf => shelf.items_by_length.keys())
  Stock {
    gap,
    opening,
    shelves,
    mixes: mixes.all(lengths, mixes.longest_total(gap)),
    tags,
    off_air,
    library: proof_only(library),
    numbers: proof_only(numbers),
  }
}

// Gives a number to each of the track's tags that's new.
fn tags_of(track: Track, edit numbers: Map<Tagged, Tag>) -> List<Tag> {
  claim has_every_tag(result, track, numbers)
  claim every tagged, tag in old numbers { numbers.get(tagged) == some(tag) }

  var tags = List<Tag>()
  all_tagged = tagged_by(track.song_id, track.performers)
  for at, tagged in all_tagged {
    invariant every done in all_tagged[..at] { has_tag(tags, done, numbers) }

    unused = numbers.size
    tags.push(numbers.get_or_insert(tagged, unused))
  }

  tags
}

fn tagged_by(song_id: Int, performers: [Text]) -> List<Tagged> {
  claim result.has(:song(song_id))
  claim every name in performers { result.has(:performer(name)) }

  performers.map(name => Tagged.performer(name)) + [Tagged.song(song_id)]
}

// An item or a length that can't be played in this gap is left out, or the search would spend its
// effort on mixes that need it.
fn shelve(
  library: [Item],
  tags: [List<Tag>],
  off_air: [List<Span>],
  gap: Gap,
  opening: Opening,
) -> List<Shelf> {
  claim every shelf in result { has_only_permitted_cuts(shelf, library) }
  claim every shelf in result { keeps_promise(shelf, library, opening.song_id) }

  var shelves = Map<Label, Shelf>()
  for index, item in library {
    invariant are_well_shelved(shelves, library, opening.song_id)

    if not item.track.suits_mornings { continue }
    position = opening.position_of(item, tags[index]) else continue
    label = Label { kind: item.kind, position }
    room = room_at(position, tags[index].flat_map(tag => off_air[tag]), gap)
    for length in Set.of([item.track.seconds] + item.track.fade_points) {
      invariant are_well_shelved(shelves, library, opening.song_id)

      if length > room { continue }
      edit shelf = shelves.get_or_insert_by(label, () => Shelf { label })
      shelf.items_by_length.get_or_insert(length, []).push(index)
      if shelf.leads.size < max_songs { shelf.leads.push_unique(tags[index][0]) }
    }
  }

  shelves.values()
}

// Returns the longest that an item can play in this position, if the spans keep it off the air.
fn room_at(position: Position, spans: [Span], gap: Gap) -> Int {
  match position {
    :first => clear_time_at_start(spans, gap)
    :anywhere | :later => longest_clear_time(spans, gap)
  }
}

// Returns the most seconds in a row that are in the gap and in none of the spans.
fn longest_clear_time(spans: [Span], gap: Gap) -> Int {
  var longest = 0, clear_from = 0
  for span in spans.sorted_by(span => span.from) {
    longest = max(longest, min(span.from, gap.seconds) - clear_from)
    clear_from = max(clear_from, span.to)
  }

  max(longest, gap.seconds - clear_from)
}

// Returns the seconds of the gap that come before any of the spans, which all reach into it.
fn clear_time_at_start(spans: [Span], gap: Gap) -> Int {
  spans.map(span => max(span.from, 0)).min() else gap.seconds
}

fn off_air_spans(numbers: Map<Tagged, Tag>, gap: Gap) -> List<List<Span>> {
  claim every play in gap.log { has_every_span(result, play, numbers, gap) }

  var spans = List.filled(numbers.size, List<Span>())
  for play in gap.log { add_spans(edit spans, play, numbers, gap) }

  spans
}

fn add_spans(edit spans: List<List<Span>>, play: Play, numbers: Map<Tagged, Tag>, gap: Gap) {
  claim has_every_span(spans, play, numbers, gap)
  claim keeps_spans(spans, old spans)

  all_tagged = tagged_by(play.song_id, play.performers)
  for at, tagged in all_tagged {
    invariant every done in all_tagged[..at] { has_span(spans, play, done, numbers, gap) }

    tag = numbers.get(tagged) else continue
    spacing = match tagged {
      :song(_) => gap.song_spacing
      :performer(_) => gap.artist_spacing
    }

    span = Span { from: play.starts - spacing, to: play.starts + play.seconds + spacing }
    if span.from < gap.seconds and span.to > 0 { spans[tag].push(span) }
  }
}

// Whether the log lets this item be on air from `starts` until `ends`.
pub fn Stock.is_clear(self, item: Size, starts: Int, ends: Int) -> Bool {
  claim if result { @avoids_spans(item, starts, ends) }

  @tags[item].all(tag => @off_air[tag].all(span => ends <= span.from or span.to <= starts))
}

pub fn Stock.song_tag(self, item: Size) -> Tag {
  @tags[item].last() else panic("an item's tags end with its song")
}

// Each song needs an artist of its own. The search would find that out too, but only slowly.
pub fn Stock.has_artists_for(self, mix: Mix) -> Bool {
  Set.of(mix.shelves.flat_map(shelf => @shelves[shelf].leads)).size >= mix.shelves.size
}

// Whether the mix has the promised song just once, if there is one.
pub fn Stock.has_opening_for(self, mix: Mix) -> Bool {
  mix.shelves.count(shelf => @shelves[shelf].label.position is :first) == @opening.fixed_songs()
}
