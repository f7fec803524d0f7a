// A mix says how many songs to take from each shelf, in no order. A shelf's songs are all alike to
// the targets, so mixes can be ranked before any song is chosen.
import bitset { BitSet }
import ./rules { Gap, max_songs }
import ./seconds { Length }

// A shelf that a mix's first song may come from, and the index of the mix that's then left.
pub data Split { shelf: Size, rest: Size }

pub data Mix {
  shelves: List<Size>,  // One for each song, sorted.
  splits: List<Split>,

  // What its songs' lengths could add up to, if no other rule applied. A mix of `max_songs` is
  // never the rest of another, so this is left empty for those, which are most of them.
  totals: BitSet,
}

// The most that a fill's lengths can add up to.
pub fn longest_total(gap: Gap) -> Size { gap.seconds + (max_songs - 1) * gap.overlap }

// Returns every mix of up to `max_songs`, smallest first, beginning with the empty one. `lengths`
// has those that are on each shelf, and totals above `longest` may be left out.
pub fn all(lengths: [List<Length>], longest: Size) -> List<Mix> {
  claim count_down(result)

  var mixes = without_splits(lengths, longest)
  add_splits(edit mixes)
  mixes
}

// Each split leaves one song fewer, until the empty mix, which takes no time.
pub spec fn count_down(mixes: [Mix]) -> Bool {
  every index, mix in mixes {
    mix.shelves.size <= max_songs
      and mix.shelves.is_empty() == (index == 0)
      and (index > 0 or every total: Int { mix.totals.has(total) == (total == 0) })
      and every split in mix.splits {
        split.rest < mixes.size and mixes[split.rest].shelves.size == mix.shelves.size - 1
      }
  }
}

fn without_splits(lengths: [List<Length>], longest: Size) -> List<Mix> {
  claim count_down(result)

  var mixes: List<Mix> = [Mix { shelves: [], splits: [], totals: BitSet.of([0]) }]
  var next = 0
  while next < mixes.size and mixes[next].shelves.size < max_songs {
    invariant count_down(mixes) and mixes.size > 0

    smaller = mixes[next]
    next += 1

    for shelf in (smaller.shelves.last() else 0)..lengths.size {
      shelves = smaller.shelves + [shelf]
      totals = if shelves.size < max_songs {
        sums(smaller.totals, lengths[shelf], longest)
      } else {
        BitSet()
      }

      mixes.push(Mix { shelves, splits: [], totals })
    }
  }

  mixes
}

fn add_splits(edit mixes: List<Mix>) {
  proved require count_down(mixes)
  claim count_down(mixes)

  var indexes = Map<List<Size>, Size>()
  for index in 0..mixes.size {
    invariant every key, earlier in indexes {
      earlier < mixes.size and mixes[earlier].shelves.size == key.size
    }

    shelves = mixes[index].shelves
    var splits = List<Split>()
    for at, shelf in shelves {
      invariant every split in splits {
        split.rest < mixes.size and mixes[split.rest].shelves.size == shelves.size - 1
      }

      if shelves[..at].has(shelf) { continue }
      rest = indexes.get(shelves[..at] + shelves[at + 1..]) else panic("a smaller mix is missing")
      splits.push(Split { shelf, rest })
    }

    indexes[shelves] = index
    mixes[index].splits = splits
  }
}

// Adds each length to each total, by shifting 64 totals at a time.
pub fn sums(totals: BitSet, lengths: [Length], longest: Size) -> BitSet {
  last_word = longest / 64
  var words = List.filled(last_word + 2, u64(0))
  for length in lengths {
    (skip, shift) = (length / 64, length % 64)
    for at, word in totals.key() {
      if at + skip > last_word { break }
      words[at + skip] |= word <<% u64(shift)
      if shift > 0 { words[at + skip + 1] |= word >> (64 - shift) }
    }
  }

  BitSet.of_words(words)
}
