// How a reply shows one song of a fill or a booking.
part proofs/song_views

import server/row_ids { Id }
import ./access { Songs }
import ./on_air {
  are_unrelated, can_go_on_air, describes, has_rested, is_permitted_cut, is_well_formed,
  micros_after,
}
import ./rules { Gap, Slot }
import ./search_input { are_keys_of, is_gap_of, is_track_of }
import ./seconds { max_length }
import ./station { Station }

pub data SongView {
  song_id: Id<Songs>,
  edit_id: Int,
  title: Text,
  edit_name: Text,
  performers: List<Text>,
  starts_at: Moment,
  seconds: Int,
  is_faded: Bool,
}

pub fn of_slot(slot: Slot, station: Station, gap_starts_at: Moment) -> SongView {
  claim if is_well_formed(station, gap_starts_at) { shows(result, slot, station, gap_starts_at) }

  row = station.edit_row(slot.track.edit_id)
  SongView {
    song_id: Id<Songs>(row.credits.song_id),
    edit_id: row.edit_id,
    title: row.title,
    edit_name: row.edit_name,
    performers: row.credits.performers,
    starts_at: gap_starts_at + 1s * slot.starts,
    seconds: slot.seconds,
    is_faded: slot.seconds < row.seconds,
  }
}

pub spec fn shows(song: SongView, slot: Slot, station: Station, starts_at: Moment) -> Bool {
  song.edit_id == slot.track.edit_id
    and song.seconds == slot.seconds
    and (any row in station.edits { describes(song, row) })
    and if 0 <= slot.starts <= max_length {
      song.starts_at.micros() == micros_after(starts_at, slot.starts)
    }
}
