// bookings.tests has the same rules through the real server.
import json
import ./scenes { policy_body }
import ./station { Credits, EditRow, PlayRow }

fn row_by(artist: Str, id: Int) -> EditRow {
  EditRow {
    edit_id: id,
    title: "Song {id}",
    edit_name: "Album",
    seconds: 100,
    fade_points: [3, 60],
    suits_mornings: true,
    is_withdrawn: false,
    credits: Credits { song_id: id, performers: [artist], is_local: true, language: "english" },
  }
}

// Each song is an edit's id and its seconds. Edit 4 is withdrawn, 5 doesn't suit mornings, and 6
// has just been played.
fn problem_with(songs: [(Int, Int)], seconds: Length, is_gap_taken: Bool) -> Problem? {
  starts_at = Moment.from_seconds(1_800_000_000)
  station = Station {
    policy: json.decode<Policy>(policy_body()),
    edits: [
      row_by("Aṣa", 1),
      row_by("Tems", 2),
      row_by("ASA", 3),
      EditRow { ..row_by("Rema", 4), is_withdrawn: true },
      EditRow { ..row_by("Simi", 5), suits_mornings: false },
      row_by("Teni", 6),
    ],
    plays: [
      PlayRow { starts_at: starts_at - 5m, seconds: 100, credits: row_by("Teni", 6).credits },
    ],
  }

  choices = songs.map(song => Choice { edit_id: song.0, seconds: song.1 })
  sequence = Sequence { starts_at, seconds, overlap: 3, songs: choices }

  verdict_on(station, sequence, is_gap_taken).problem
}

test problem_with {
  [(1, 100), (2, 60)], 157, false                  => none
  [(1, 100), (2, 61)], 158, false                  => :not_playable(1)
  [(1, 101)], 101, false                           => :not_playable(0)
  [(4, 100), (5, 100)], 197, false                 => :not_playable(0)
  [(5, 100), (4, 100)], 197, false                 => :not_playable(0)
  [(6, 100), (4, 100)], 1, true                    => :not_playable(1)
  [(6, 100), (2, 60)], 158, true                   => :does_not_fit
  [(1, 100), (2, 3)], 100, false                   => :does_not_fit
  [(6, 100), (2, 60)], 157, true                   => :gap_taken
  [(1, 60), (1, 60)], 117, false                   => :too_soon(1)
  [(1, 60), (2, 60), (3, 60), (6, 60)], 231, false => :too_soon(2)
  [(1, 60), (6, 60), (3, 60)], 174, false          => :too_soon(1)
}
