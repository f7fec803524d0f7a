// A plain model of the search. It tries every sequence, and calls none of the program's code.
import ./rules { Gap }
import ./stock { Item }
import ./targets { Kind, Percent, Subject }

pub data Pick { item: Size, seconds: Int }

pub data World {
  library: List<Item>,
  gap: Gap,
  wanted: List<(Subject, Percent)>,
  recent: List<Kind>,
  opens_with: Int? = none,
}

pub fn World.allows(self, picks: [Pick]) -> Bool {
  var starts = 0
  for at, pick in picks {
    track = @library[pick.item].track
    ends = starts + pick.seconds
    alone_from = if at == 0 { starts } else { starts + @gap.overlap }
    alone_to = if at == picks.size - 1 { ends } else { ends - @gap.overlap }
    if alone_from >= alone_to or not track.suits_mornings { return false }
    if at == 0 and @opens_with is some(promised) and track.song_id != promised { return false }

    for earlier in picks[..at] {
      other = @library[earlier.item].track
      if other.song_id == track.song_id { return false }
      if other.performers.any(name => track.performers.has(name)) { return false }
    }

    for play in @gap.log {
      var spacings = List<Int>()
      if play.song_id == track.song_id { spacings.push(@gap.song_spacing) }
      if play.performers.any(name => track.performers.has(name)) {
        spacings.push(@gap.artist_spacing)
      }

      for spacing in spacings {
        is_after = starts >= play.starts + play.seconds + spacing
        if not is_after and ends + spacing > play.starts { return false }
      }
    }

    starts = ends - @gap.overlap
  }

  true
}

pub fn World.shortfall(self, picks: [Pick]) -> Int {
  kinds = @recent + picks.map(pick => @library[pick.item].kind)
  var missing = 0
  for (subject, percent) in @wanted {
    count = match subject {
      :local => kinds.count(kind => kind.is_local)
      :language(name) => kinds.count(kind => kind.language == some(name))
    }

    missing += max(0, 100 * percent * kinds.size - 10_000 * count)
  }

  (missing + kinds.size - 1) / kinds.size
}

// Returns the shortfall of each set of songs that fits, by the songs' sorted ids.
pub fn World.fitting_sets(self) -> Map<List<Int>, Int> {
  var sets = Map<List<Int>, Int>()
  @try_all([], edit sets)
  sets
}

// Adds the shortfall of each set of songs that fits, among the sequences that begin with `picks`.
fn World.try_all(self, picks: [Pick], edit sets: Map<List<Int>, Int>) {
  length = picks.sum(pick => pick.seconds) - max(picks.size - 1, 0) * @gap.overlap
  if length == @gap.seconds and @allows(picks) {
    sets[picks.map(pick => @library[pick.item].track.song_id).sorted()] = @shortfall(picks)
  }

  if picks.size == 4 or length >= @gap.seconds { return }
  for item, entry in @library {
    if picks.any(pick => pick.item == item) { continue }
    for seconds in entry.track.fade_points + [entry.track.seconds] {
      @try_all(picks + [Pick { item, seconds }], edit sets)
    }
  }
}
