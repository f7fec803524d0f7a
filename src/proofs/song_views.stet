// Carries what's proved of a fill's slots over to the rows and the reply.
part of song_views

pub proof fn views_keep_the_rules(
  songs: [SongView],
  slots: [Slot],
  station: Station,
  gap: Gap,
  starts_at: Moment,
) {
  require is_well_formed(station, starts_at),
    is_gap_of(gap, station, starts_at),
    rules.keeps_rules(slots, gap)
  require every slot in slots {
    any row in station.edits { is_track_of(slot.track, row) }
  }

  require songs.size == slots.size,
    every at, song in songs { shows(song, slots[at], station, starts_at) }
  claim can_go_on_air(songs, station, starts_at, gap.seconds, gap.overlap)

  rules.timing_is_needed(slots, gap)
  prove every slot in slots { 0 <= slot.starts <= max_length }
  prove every at, song in songs {
    (any row in station.edits { is_permitted_cut(song, row) })
      and song.song_id.value == slots[at].track.song_id
      and are_keys_of(slots[at].track.performers, song.performers)
  }

  prove every at, song in songs {
    every earlier in songs[..at] { are_unrelated(song, earlier) }
  }

  prove every at, song in songs {
    every logged, play in station.plays { has_rested(song, play, station.policy) }
  } by {
    rules.apart_by_their_ends(slots[at], gap.log[logged], gap.song_spacing)
    rules.apart_by_their_ends(slots[at], gap.log[logged], gap.artist_spacing)
  }
}
