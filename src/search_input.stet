// Turns a station's rows into what search.stet and rules.stet work on. There, a performer is a
// `names.key`, and a time is a number of seconds from the start of the gap.
part proofs/search_input

import ./names { key_of }
import ./on_air { is_recent, is_well_formed, micros_after }
import ./policy { Policy }
import ./rules { Gap, Play, Track }
import ./seconds { Length, Overlap }
import ./station { Credits, EditRow, PlayRow, Station }
import ./stock { Item }
import ./targets { Kind, Percent, Standing, Subject }

fn performer_keys(credits: Credits) -> List<Text> {
  claim are_keys_of(result, credits.performers)

  credits.performers.map(name => names.key(name))
}

pub fn track_of(row: EditRow) -> Track {
  Track {
    edit_id: row.edit_id,
    song_id: row.credits.song_id,
    performers: performer_keys(row.credits),
    seconds: row.seconds,
    fade_points: row.fade_points,
    suits_mornings: row.suits_mornings,
  }
}

fn kind_of(station: Station, credits: Credits) -> Kind {
  claim is_kind_of(result, credits, station.policy)

  has_target =
    station.policy.language_percents.value.any((language, _) => language == credits.language)
  Kind { is_local: credits.is_local, language: if has_target { credits.language } else { none } }
}

pub fn library_of(station: Station) -> List<Item> {
  claim is_library_of(result, station)

  station.edits.map(row => Item { track: track_of(row), kind: kind_of(station, row.credits) })
}

pub fn gap_of(station: Station, starts_at: Moment, seconds: Length, overlap: Overlap) -> Gap {
  claim result.seconds == seconds and result.overlap == overlap
  claim if is_well_formed(station, starts_at) { is_gap_of(result, station, starts_at) }

  Gap {
    seconds,
    overlap,
    artist_spacing: 60 * station.policy.artist_spacing_minutes,
    song_spacing: 60 * station.policy.song_spacing_minutes,
    log: station.plays.map(row => Play {
      song_id: row.credits.song_id,
      performers: performer_keys(row.credits),
      starts: (row.starts_at - starts_at).seconds(),
      seconds: row.seconds,
    }),
  }
}

pub fn standing_of(station: Station, starts_at: Moment) -> Standing {
  claim counts_recent_plays(result, station, starts_at)
  claim has_the_targets(result, station.policy)

  var wanted: List<(Subject, Percent)> = [(:local, station.policy.local_percent)]
  for language, percent in station.policy.language_percents.value {
    wanted.push((:language(language), percent))
  }

  from = starts_at - 1m * station.policy.target_window_minutes
  recent = station.plays.filter(row => from <= row.starts_at < starts_at)
  kinds = recent.map(row => kind_of(station, row.credits))
  standing = Standing.of(wanted, kinds)
  prove every target in standing.targets {
    target.played == recent.count(play => counts_toward(play.credits, target.subject))
  } by {
    kinds_count_as_plays(kinds, recent, target.subject, station.policy)
  }

  standing
}

// ## The specification
// These call none of the code above.

pub spec fn are_keys_of(keys: [Text], performers: [Text]) -> Bool {
  keys.size == performers.size and every at, name in performers { key_of(name) == keys[at] }
}

pub spec fn is_track_of(track: Track, row: EditRow) -> Bool {
  track.edit_id == row.edit_id
    and track.song_id == row.credits.song_id
    and are_keys_of(track.performers, row.credits.performers)
    and track.seconds == row.seconds
    and track.fade_points == row.fade_points
    and track.suits_mornings == row.suits_mornings
}

pub spec fn is_library_of(library: [Item], station: Station) -> Bool {
  library.size == station.edits.size and every at, item in library {
    is_track_of(item.track, station.edits[at])
      and is_kind_of(item.kind, station.edits[at].credits, station.policy)
  }
}

pub spec fn is_play_of(play: Play, row: PlayRow, starts_at: Moment) -> Bool {
  play.song_id == row.credits.song_id
    and are_keys_of(play.performers, row.credits.performers)
    and micros_after(starts_at, play.starts) == row.starts_at.micros()
    and play.seconds == row.seconds
}

pub spec fn is_gap_of(gap: Gap, station: Station, starts_at: Moment) -> Bool {
  gap.artist_spacing == 60 * station.policy.artist_spacing_minutes
    and gap.song_spacing == 60 * station.policy.song_spacing_minutes
    and gap.log.size == station.plays.size
    and every at, row in station.plays { is_play_of(gap.log[at], row, starts_at) }
}

spec fn counts_toward(credits: Credits, subject: Subject) -> Bool {
  match subject {
    :local => credits.is_local
    :language(name) => credits.language == name
  }
}

pub spec fn is_kind_of(kind: Kind, credits: Credits, policy: Policy) -> Bool {
  kind.is_local == credits.is_local and match kind.language {
    some(name) => name == credits.language
    none => not policy.language_percents.value.any((name, _) => name == credits.language)
  }
}

spec fn counts_recent_plays(standing: Standing, station: Station, starts_at: Moment) -> Bool {
  recent = station.plays.filter(play => is_recent(play, starts_at, station.policy))
  standing.played == recent.size and every target in standing.targets {
    target.played == recent.count(play => counts_toward(play.credits, target.subject))
  }
}

spec fn has_the_targets(standing: Standing, policy: Policy) -> Bool {
  languages = policy.language_percents.value.entry_list()
  standing.targets.size == 1 + languages.size and every at, target in standing.targets {
    if at == 0 {
      target.subject is :local and target.percent == policy.local_percent
    } else {
      target.subject is :language(name)
        and name == languages[at - 1].key
        and target.percent == languages[at - 1].value
    }
  }
}
