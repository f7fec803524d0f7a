// Shows that a Stock's shelves, tags and spans rule out all that the rules do.
part of stock

pub spec fn has_permitted_cut(library: [Item], item: Int, seconds: Length) -> Bool {
  entry = library.get(item) else return false
  entry.track.suits_mornings
    and (seconds == entry.track.seconds or entry.track.fade_points.has(seconds))
}

pub spec fn has_only_permitted_cuts(shelf: Shelf, library: [Item]) -> Bool {
  every seconds, items in shelf.items_by_length {
    every item in items { has_permitted_cut(library, item, seconds) }
  }
}

pub spec fn may_open(library: [Item], item: Int, opens_with: Int?) -> Bool {
  promised = opens_with else return true
  library.get(item) is some(entry) and entry.track.song_id == promised
}

pub spec fn keeps_promise(shelf: Shelf, library: [Item], opens_with: Int?) -> Bool {
  not shelf.label.position.can_open or every _, items in shelf.items_by_length {
    every item in items { may_open(library, item, opens_with) }
  }
}

spec fn are_well_shelved(shelves: Map<Label, Shelf>, library: [Item], opens_with: Int?) -> Bool {
  every label, shelf in shelves {
    shelf.label == label
      and has_only_permitted_cuts(shelf, library)
      and keeps_promise(shelf, library, opens_with)
  }
}

spec fn has_tag(tags: [Tag], tagged: Tagged, numbers: Map<Tagged, Tag>) -> Bool {
  numbers.get(tagged) is some(tag) and tags.has(tag)
}

spec fn has_every_tag(tags: [Tag], track: Track, numbers: Map<Tagged, Tag>) -> Bool {
  has_tag(tags, :song(track.song_id), numbers)
    and every name in track.performers { has_tag(tags, :performer(name), numbers) }
}

// Whether the time that the play rules out for this song or performer is recorded, if it reaches
// the gap.
spec fn has_span(
  spans: [List<Span>],
  play: Play,
  tagged: Tagged,
  numbers: Map<Tagged, Tag>,
  gap: Gap,
) -> Bool {
  tag = numbers.get(tagged) else return true
  spacing = if tagged is :song(_) { gap.song_spacing } else { gap.artist_spacing }
  (from, to) = (play.starts - spacing, play.starts + play.seconds + spacing)
  if from >= gap.seconds or to <= 0 { return true }
  tag < spans.size and any span in spans[tag] { span.from == from and span.to == to }
}

spec fn has_every_span(
  spans: [List<Span>],
  play: Play,
  numbers: Map<Tagged, Tag>,
  gap: Gap,
) -> Bool {
  has_span(spans, play, :song(play.song_id), numbers, gap)
    and every name in play.performers { has_span(spans, play, :performer(name), numbers, gap) }
}

spec fn keeps_spans(spans: [List<Span>], before: [List<Span>]) -> Bool {
  spans.size == before.size and every tag, kept in before {
    every span in kept { spans[tag].has(span) }
  }
}

pub spec fn Stock.share_no_tag(self, a: Size, b: Size) -> Bool {
  a < @tags.size and b < @tags.size and every tag in @tags[a] { not @tags[b].has(tag) }
}

pub proof fn tags_tell_tracks_apart(stock: Stock, a: Size, b: Size) {
  require stock.share_no_tag(a, b)
  claim stock.library[a].track.song_id != stock.library[b].track.song_id
  claim every name in stock.library[a].track.performers {
    not stock.library[b].track.performers.has(name)
  }
}

pub spec fn Stock.avoids_spans(self, item: Size, starts: Int, ends: Int) -> Bool {
  item < @tags.size and every tag in @tags[item] {
    tag >= @off_air.size or every span in @off_air[tag] { ends <= span.from or span.to <= starts }
  }
}

pub proof fn spans_keep_spacing(stock: Stock, item: Size, slot: Slot) {
  require stock.avoids_spans(item, slot.starts, slot.starts + slot.seconds)
  require slot.track == stock.library[item].track
  require 0 <= slot.starts, slot.starts + slot.seconds <= stock.gap.seconds
  claim every play in stock.gap.log {
    if play.song_id == slot.track.song_id { rules.keeps_apart(slot, play, stock.gap.song_spacing) }
  }

  claim every play in stock.gap.log {
    every name in slot.track.performers {
      if play.performers.has(name) { rules.keeps_apart(slot, play, stock.gap.artist_spacing) }
    }
  }
}
