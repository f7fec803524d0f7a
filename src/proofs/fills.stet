// Carries what's proved of the search over to the rows and the reply.
part of fills

proof fn kinds_count_as_plays(kinds: [Kind], plays: [PlayRow], subject: Subject, policy: Policy) {
  require kinds.size == plays.size,
    every at, kind in kinds { is_kind_of(kind, plays[at].credits, policy) }
  require if subject is :language(wanted) {
    policy.language_percents.value.any((name, _) => name == wanted)
  }

  claim targets.count_toward(subject, kinds)
    == plays.count(play => counts_toward(play.credits, subject))

  if not kinds.is_empty() {
    kinds_count_as_plays(kinds[..kinds.size - 1], plays[..plays.size - 1], subject, policy)
  }
}

spec fn are_keys_of(keys: [Text], performers: [Text]) -> Bool {
  keys.size == performers.size and every at, name in performers { key_of(name) == keys[at] }
}

spec fn is_track_of(track: Track, row: EditRow) -> Bool {
  track.edit_id == row.edit_id
    and track.song_id == row.credits.song_id
    and are_keys_of(track.performers, row.credits.performers)
    and track.seconds == row.seconds
    and track.fade_points == row.fade_points
    and track.suits_mornings == row.suits_mornings
}

spec fn is_library_of(library: [Item], station: Station) -> Bool {
  library.size == station.edits.size and every at, item in library {
    is_track_of(item.track, station.edits[at])
      and is_kind_of(item.kind, station.edits[at].credits, station.policy)
  }
}

spec fn is_play_of(play: Play, row: PlayRow, starts_at: Moment) -> Bool {
  play.song_id == row.credits.song_id
    and are_keys_of(play.performers, row.credits.performers)
    and micros_after(starts_at, play.starts) == row.starts_at.micros()
    and play.seconds == row.seconds
}

spec fn is_gap_of(gap: Gap, station: Station, starts_at: Moment) -> Bool {
  gap.artist_spacing == 60 * station.policy.artist_spacing_minutes
    and gap.song_spacing == 60 * station.policy.song_spacing_minutes
    and gap.log.size == station.plays.size
    and every at, row in station.plays { is_play_of(gap.log[at], row, starts_at) }
}

spec fn shows(song: SongView, slot: Slot, station: Station, starts_at: Moment) -> Bool {
  song.edit_id == slot.track.edit_id
    and song.seconds == slot.seconds
    and (any row in station.edits { describes(song, row) })
    and if 0 <= slot.starts <= max_length {
      song.starts_at.micros() == micros_after(starts_at, slot.starts)
    }
}

proof fn views_keep_the_rules(
  songs: [SongView],
  slots: [Slot],
  station: Station,
  gap: Gap,
  starts_at: Moment,
) {
  require is_well_formed(station, starts_at),
    is_gap_of(gap, station, starts_at),
    rules.keeps_rules(slots, gap)
  require every slot in slots {
    any row in station.edits { is_track_of(slot.track, row) }
  }

  require songs.size == slots.size,
    every at, song in songs { shows(song, slots[at], station, starts_at) }
  claim can_go_on_air(songs, station, starts_at, gap.seconds, gap.overlap)

  rules.timing_is_needed(slots, gap)
  prove every slot in slots { 0 <= slot.starts <= max_length }
  prove every at, song in songs {
    (any row in station.edits { is_permitted_cut(song, row) })
      and song.song_id.value == slots[at].track.song_id
      and are_keys_of(slots[at].track.performers, song.performers)
  }

  prove every at, song in songs {
    every earlier in songs[..at] { are_unrelated(song, earlier) }
  }

  prove every at, song in songs {
    every logged, play in station.plays { has_rested(song, play, station.policy) }
  } by {
    rules.apart_by_their_ends(slots[at], gap.log[logged], gap.song_spacing)
    rules.apart_by_their_ends(slots[at], gap.log[logged], gap.artist_spacing)
  }
}
