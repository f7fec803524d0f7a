// Shows that picks which are joined by steps, from the start of the gap to its end, keep the rules.
part of endings

spec fn songs_left(stock: Stock, rest: Rest) -> Int {
  if rest.mix < stock.mixes.size { stock.mixes[rest.mix].shelves.size } else { 0 }
}

// Whether a song that's played like this outlasts its overlaps, and ends on time if it's the last.
spec fn has_time_to_play(stock: Stock, starts: Int, seconds: Int, is_last: Bool) -> Bool {
  overlap = stock.gap.overlap
  seconds > (if starts > 0 { overlap } else { 0 }) + (if is_last { 0 } else { overlap })
    and (not is_last or starts + seconds == stock.gap.seconds)
}

spec fn may_start_at(stock: Stock, item: Size, starts: Int) -> Bool {
  starts != 0 or may_open(stock.library, item, stock.opening.song_id)
}

pub spec fn is_step(stock: Stock, rest: Rest, step: Step) -> Bool {
  songs_left(stock, step.then) == songs_left(stock, rest) - 1
    and step.then.starts == rest.starts + step.seconds - stock.gap.overlap
    and has_time_to_play(stock, rest.starts, step.seconds, songs_left(stock, rest) == 1)
    and every item in step.items { has_permitted_cut(stock.library, item, step.seconds) }
    and every item in step.items { may_start_at(stock, item, rest.starts) }
}

pub spec fn is_free(stock: Stock, item: Size, taken: [Tag]) -> Bool {
  item < stock.tags.size and every tag in stock.tags[item] { not taken.has(tag) }
}

pub spec fn avoids(stock: Stock, picks: [Pick], taken: [Tag]) -> Bool {
  every pick in picks { is_free(stock, pick.item, taken) }
}

// When the song at this index starts, if the first does at `starts`.
spec fn cue(stock: Stock, picks: [Pick], starts: Int, at: Int) -> Int {
  before = picks.get(at - 1) else return starts
  before.starts + before.seconds - stock.gap.overlap
}

// Whether these can be the first of `songs` songs that play from `starts` until the bulletin.
pub spec fn is_run(stock: Stock, picks: [Pick], starts: Int, songs: Int) -> Bool {
  every at, pick in picks {
    pick.starts == cue(stock, picks, starts, at)
      and has_time_to_play(stock, pick.starts, pick.seconds, at == songs - 1)
      and has_permitted_cut(stock.library, pick.item, pick.seconds)
      and may_start_at(stock, pick.item, pick.starts)
      and stock.avoids_spans(pick.item, pick.starts, pick.starts + pick.seconds)
      and every earlier in 0..at { stock.share_no_tag(pick.item, picks[earlier].item) }
  }
}

pub spec fn is_ending(stock: Stock, rest: Rest, picks: [Pick]) -> Bool {
  picks.size == songs_left(stock, rest) and is_run(stock, picks, rest.starts, picks.size)
}

// Whether these can begin the gap, and leave `rest`.
pub spec fn is_beginning(stock: Stock, picks: [Pick], rest: Rest) -> Bool {
  songs = picks.size + songs_left(stock, rest)
  1 <= songs <= 4
    and is_run(stock, picks, 0, songs)
    and rest.starts == cue(stock, picks, 0, picks.size)
}

pub spec fn is_fill(stock: Stock, picks: [Pick]) -> Bool {
  1 <= picks.size <= 4 and is_run(stock, picks, 0, picks.size)
}

// Whether every ending that it remembers is right for this stock.
pub spec fn Finder.is_for(self, stock: Stock) -> Bool {
  every key, answer in @endings {
    if answer is some(picks) { is_ending(stock, key.0, picks) }
  }
}

pub proof fn append(stock: Stock, rest: Rest, step: Step, picks: [Pick], pick: Pick) {
  require is_step(stock, rest, step),
    step.items.has(pick.item),
    pick.starts == rest.starts,
    pick.seconds == step.seconds
  require stock.avoids_spans(pick.item, pick.starts, pick.starts + pick.seconds)
  require is_beginning(stock, picks, rest)
  require every earlier in picks { stock.share_no_tag(pick.item, earlier.item) }
  claim is_beginning(stock, picks + [pick], step.then)
}

pub proof fn a_fill_keeps_the_rules(stock: Stock, picks: [Pick], slots: [Slot]) {
  require is_fill(stock, picks), slots.size == picks.size
  require every at, slot in slots {
    slot.track == stock.library[picks[at].item].track
      and slot.starts == picks[at].starts
      and slot.seconds == picks[at].seconds
  }

  claim rules.keeps_rules(slots, stock.gap)

  gap = stock.gap
  rules.timing_suffices(slots, gap)

  // The stock only has the spans that reach the gap, so each song has to be inside it.
  prove every slot in slots {
    0 <= slot.starts and slot.starts + slot.seconds <= gap.seconds
  } by {
    cases slots.size
  }

  prove every at, slot in slots {
    every earlier in 0..at {
      slot.track.song_id != slots[earlier].track.song_id
        and every name in slot.track.performers { not slots[earlier].track.performers.has(name) }
    }
  } by {
    // The search compares tags, where the rules compare songs and names.
    tags_tell_tracks_apart(stock, picks[at].item, picks[earlier].item)
  }

  prove every at, slot in slots {
    every play in gap.log {
      (if play.song_id == slot.track.song_id { rules.keeps_apart(slot, play, gap.song_spacing) })
        and every name in slot.track.performers {
          if play.performers.has(name) { rules.keeps_apart(slot, play, gap.artist_spacing) }
        }
    }
  } by {
    spans_keep_spacing(stock, picks[at].item, slot)
  }
}
