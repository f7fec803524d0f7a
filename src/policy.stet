// The station's spacing, overlap and targets, which an admin sets.
import error
import json { Json }
import sql { Row }
import server/db { Tx }
import server/http { SignedIn, Staff }
import server/row
import server/verbs { Verbs }
import ./access
import ./names { Language }
import ./seconds { Overlap }
import ./targets { Percent }

pub fn add_routes(edit router: http.Router<Text>) {
  router.query("GET /policy", show_policy)
  router.change("PUT /policy", set_policy)
}

// Up to a week.
pub type Minutes = Int where 0 <= it <= 10_080
pub type LanguagePercents = Map<Language, Percent> where it.size <= 10

pub data Policy is Json, Row {
  artist_spacing_minutes: Minutes,
  song_spacing_minutes: Minutes,
  overlap_seconds: Overlap,
  target_window_minutes: Minutes,  // The plays this long before a gap count toward the targets.
  local_percent: Percent,
  language_percents: json.AsText<LanguagePercents>,
}

pub fn load(edit tx: Tx) -> Policy {
  row.required(tx.one<Policy>("select * from {access.policy()}"))
}

fn show_policy(_: SignedIn<Text>, edit tx: Tx) -> Policy { load(edit tx) }

fn set_policy(staff: Staff<Text>, edit tx: Tx, new: Policy) {
  error.check(
    new.language_percents.value.values().sum() <= 100,
    "the languages' targets add up to over 100%",
    code: "targets_over_100",
  )

  tx.must_change("""
    update {access.policy_to_change(staff)}
    set artist_spacing_minutes = {new.artist_spacing_minutes},
      song_spacing_minutes = {new.song_spacing_minutes},
      overlap_seconds = {new.overlap_seconds},
      target_window_minutes = {new.target_window_minutes},
      local_percent = {new.local_percent},
      language_percents = {new.language_percents}
    where is_only_row
    """)
}
