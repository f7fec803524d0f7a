# Songs Before the News

An HTTP service on Postgres that fills the gap before a bulletin. The librarian records songs, their edits and where each can be faded. The producer enters the gap, and gets sequences of up to four songs that fit it to the second, keep to the station's spacing, and are ranked by its targets for local music and languages.

## Running it

Postgres 14 or later has to be installed.

    stet build
    export ADMIN_TOKEN=$(openssl rand -hex 16)
    kit/bin/with-database tmp/main &

That serves http://127.0.0.1:8080 on a development database. For your own, set `DATABASE_URL` and run the program directly. `HOST` and `PORT` say where it listens, and `HOSTS` lists the names that it answers to.

Record two songs, and fill a gap of 7:03 before the eight o'clock news:

    api() { curl -s -w '\n' -H "Authorization: Bearer $ADMIN_TOKEN" "127.0.0.1:8080$@"; }
    api /songs --json '{"title": "Jailer", "artists": ["Aṣa"], "is_local": true, "language": "english"}'
    api /songs/1/edits --json '{"name": "Album", "seconds": 246, "suits_mornings": true}'
    api /songs --json '{"title": "Essence", "artists": ["Wizkid"], "featured": ["Tems"], "is_local": true, "language": "pidgin"}'
    api /songs/2/edits --json '{"name": "Radio", "seconds": 248, "fade_points": [180, 210], "suits_mornings": true}'
    api '/fills?seconds=423&bulletin_at=2027-03-01T08:00:00%2B01:00'

The answer is Jailer in full and Essence faded at 180 s, since 246 + 180 less a 3 s overlap is 423. Once the log has Essence playing at half past seven, nothing fits:

    api /plays --json '{"edit_id": 2, "starts_at": "2027-03-01T07:30:00+01:00", "seconds": 248}'
    api '/fills?seconds=423&bulletin_at=2027-03-01T08:00:00%2B01:00'

## Routes

Every route but `/healthz` needs a bearer token. A librarian may do all that a producer may, and an admin all that a librarian may. Lists take `limit` and `after`, which is the last page's `next`. A write that's repeated with the same `Idempotency-Key` header gets the first reply, except for a new token.

| Route | Who | Takes (`?` is optional) |
|-|-|-|
| `GET /fills` | producer | `seconds`, `bulletin_at?` (else the gap starts now), `overlap_seconds?`, `limit?` (5, and at most 50) |
| `POST /plays` | producer | `edit_id`, `starts_at`, `seconds` |
| `GET /plays`, `DELETE /plays/:id` | producer | |
| `GET /songs`, `GET /songs/:id`, `GET /songs/:id/edits` | producer | `title?` searches the list of songs |
| `GET /policy` | producer | |
| `POST /songs`, `PATCH /songs/:id` | librarian | `title`, `artists`, `featured?`, `is_local`, `language` |
| `POST /songs/:id/edits`, `PATCH /edits/:id` | librarian | `name`, `seconds`, `fade_points?`, `featured?`, `suits_mornings`, `is_withdrawn?` |
| `PUT /policy` | admin | All of the fields below |
| `POST /accounts` | admin | `name`, and a `role` of `producer`, `librarian` or `admin` |
| `POST /accounts/:id/token` | admin | Nothing. The account's last token stops working |

Give each performer an entry of their own in `artists` or `featured`, since "Wizkid feat. Tems" would be taken for one name.

| The policy's field | At first | What it is |
|-|-|-|
| `artist_spacing_minutes` | 60 | The least time between two plays that share a performer |
| `song_spacing_minutes` | 180 | The least time between two plays of a song, in any edits |
| `overlap_seconds` | 3 | How long each song plays over the end of the one before |
| `target_window_minutes` | 180 | The plays that start this long before the gap count toward the targets |
| `local_percent` | 70 | The least share of songs that should be local |
| `language_percents` | `{}` | The same for languages, as in `{"yoruba": 20, "hausa": 15}` |

A fill's `shortfall` adds up the percentage points by which each target would be missed, over the window's plays and the fill together, and its `counts` are the numbers behind that. The smallest shortfall comes first, and then the fewest songs.

With 20,000 songs, an answer takes about half a second. If a search is so hard that it gives up, which takes a few seconds, the answer has `"is_complete": false`. The fills that it does have are still the best, but there may be others even if it has none.

## How sure it is

**Checked on every call, by a check that's proved** (src/rules.stet). For the edits and plays that it's given, the check only passes a fill in which:
- one to four played lengths minus their overlaps equal the gap, with music in every second of it and none outside it
- every song stops at one of its fade points, or at its end
- no performer and no song comes twice, or within its spacing of a play in the log
- no edit is unsuitable for mornings

**Proved** (src/targets.stet): for the counts that it's given, a shortfall is zero exactly when every target is met.

**Only tested:**
- The search finds every set of songs that fits, in the right order, and with the right shortfalls. It's compared with trying every sequence, in thousands of small libraries.
- The check is given the right edits and plays, with all of their performers, matched by name. The reply shows what it passed.
- The routes, the roles, simultaneous writes and retries, on a real Postgres.
- The built server on libraries of 20,000 songs (test/large_library.py, which needs Python and psql).
