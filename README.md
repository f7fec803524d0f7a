# Songs Before the News

This is an HTTP service for a radio station. When an interview runs long and leaves an awkward gap before the news, it finds a few songs that fill the gap to the second. It keeps artists and songs from being heard again too soon, leaves out whatever doesn't suit mornings, and ranks its answers by the station's targets for local music and languages. It's written in Stet, and keeps its data in Postgres.

The music librarian records the songs, and the producer asks what to play. They use these words:

- An **edit** is one version of a song, such as the album version or a remix. It has its own length, and may have **fade points**, which are the only places where it can be stopped before its end.
- A **play** is one airing of an edit. The **log** lists the plays that have gone out or are booked to.
- A **gap** is the time that has to be filled before a bulletin.
- A **fill** is a sequence of one to four edits that fits a gap exactly. Each starts a few seconds before the last one ends, and those seconds are the **overlap**.
- A **booking** is the producer's choice for a gap. It reserves the gap, and puts its songs in the log.
- The **policy** is the station's settings. They include **spacing**, which is how long a performer or a song has to rest between plays.

## Filling a gap

You need Stet, Postgres 14 or later, and curl 7.82 or later. From this folder, build the server, start it, and wait until it's ready:

    stet build
    export ADMIN_TOKEN=$(openssl rand -hex 16)
    kit/bin/with-database tmp/main &
    curl -fs --retry 60 --retry-delay 1 --retry-all-errors 127.0.0.1:8080/healthz > /dev/null

That serves http://127.0.0.1:8080 on a development database, which is kept from one run to the next. The ids in these examples assume that it's new, and setting `DATA` to an empty folder gets you a new one.

Record two songs with an edit each, and ask what fills a gap of 7:03, or 423 s, before the eight o'clock news in Lagos:

    api() { curl -s -w '\n' -H "Authorization: Bearer $ADMIN_TOKEN" "127.0.0.1:8080$@"; }
    api /songs --json '{"title": "Jailer", "artists": ["Aṣa"], "is_local": true, "language": "english"}'
    api /songs/1/edits --json '{"name": "Album", "seconds": 246, "suits_mornings": true}'
    api /songs --json '{"title": "Essence", "artists": ["Wizkid"], "featured": ["Tems"], "is_local": true, "language": "pidgin"}'
    api /songs/2/edits --json '{"name": "Radio", "seconds": 248, "fade_points": [180, 210], "suits_mornings": true}'
    api '/fills?seconds=423&bulletin_at=2027-03-01T08:00:00%2B01:00'

The last reply has one fill. It comes on one line, and its times are in UTC:

```json
{
  "starts_at": "2027-03-01T06:52:57.000Z",
  "bulletin_at": "2027-03-01T07:00:00.000Z",
  "overlap_seconds": 3,
  "fills": [{
    "shortfall": 0.00,
    "counts": {"songs": 2, "local": 2, "languages": {}},
    "songs": [
      {"song_id": 1, "edit_id": 1, "title": "Jailer", "edit_name": "Album", "performers": ["Aṣa"],
       "starts_at": "2027-03-01T06:52:57.000Z", "seconds": 246, "is_faded": false},
      {"song_id": 2, "edit_id": 2, "title": "Essence", "edit_name": "Radio", "performers": ["Wizkid", "Tems"],
       "starts_at": "2027-03-01T06:57:00.000Z", "seconds": 180, "is_faded": true}
    ]
  }],
  "is_complete": true
}
```

That's Jailer in full and then Essence faded at 180 s, since 246 + 180 less a 3 s overlap is 423. Once the log has Essence playing at half past seven, the same question gets `"fills":[]`:

    api /plays --json '{"edit_id": 2, "starts_at": "2027-03-01T07:30:00+01:00", "seconds": 248}'
    api '/fills?seconds=423&bulletin_at=2027-03-01T08:00:00%2B01:00'

To stop the server when you've finished the examples, run `kill %1`. To use a database of your own, set `DATABASE_URL` and run the program directly. `HOST` and `PORT` say where it listens, and `HOSTS` lists the names that it answers to.

## Reading an answer

A fill's `shortfall` adds up the percentage points by which each target would be missed, over the recent plays and the fill together, and its `counts` are the numbers behind that. The smallest shortfall comes first, and then the fewest songs. Each set of songs is offered once, in one order and with one choice of edits and fades. Variety isn't guaranteed, so one song may be in every fill.

**The ranking ignores how much of a song is cut off.** A fill that fades a song after a minute ranks the same as one that plays it whole, and may come first. So look at each song's `seconds` and `is_faded` before you choose.

**An empty answer doesn't say why.** It looks the same whether no lengths add up to the gap, the songs that would fit were heard too recently, or their edits are withdrawn or don't suit mornings. Look at the log, or ask again with another `overlap_seconds`.

If a search is so hard that it gives up, the answer has `"is_complete": false`. That can happen even on a small library. It then offers only the fills that it knows are best, and there may be others even if it has none.

## A promised song

If the presenter has said which song is next, give its id as `opens_with`:

    api '/fills?seconds=423&bulletin_at=2027-03-01T12:00:00%2B01:00&opens_with=2'

Every fill then begins with that song, in whichever edit and at whichever stop makes the gap. Here that's Essence faded at 180 s, and then Jailer. It's offered however badly it does for the targets, but it keeps every other rule. So if it was heard too recently, has no edit that can be offered or can't begin a sequence that fits, `fills` is empty. A value that's empty or isn't a whole number gets 400, and a song that's unknown or has been merged away gets 404.

## Bookings

Book Jailer and Essence before the news at noon. When the bulletin is put back 30 s while Jailer is on air, ask what fits, and replace the booking:

    api /bookings --json '{"seconds": 423, "bulletin_at": "2027-03-01T12:00:00+01:00", "songs": [{"edit_id": 1, "seconds": 246}, {"edit_id": 2, "seconds": 180}]}'
    api '/fills?seconds=210&bulletin_at=2027-03-01T12:00:30%2B01:00&replaces=1&aired=1'
    api /bookings --json '{"seconds": 210, "bulletin_at": "2027-03-01T12:00:30+01:00", "songs": [{"edit_id": 2, "seconds": 210}], "replaces": 1, "aired": 1}'

`replaces` is the id of a booking to treat as gone. `aired` says how many of its first songs did go out, and their plays stay as ordinary ones.

A booked play has a `booking_id`, and deleting it gets 409 `play_is_booked`, so cancel or replace its booking instead. Three things can catch a producer out:

- `aired` is 0 if it's left out, even for a booking in the past, so cancelling or replacing one without it erases its plays.
- An aired play takes no gap, so a replacement can be booked over it.
- A booked song that's also logged by hand, at another second, counts twice.

A booking gets 409 with the first of these that applies. The first and last name the first song at fault, as in "song 2".

| Code | Why |
|-|-|
| `not_playable` | An edit is withdrawn, unsuitable for mornings, or stopped where it can't be |
| `does_not_fit` | The lengths don't make the gap, or a song is never heard by itself |
| `gap_taken` | The gap shares a second with another booking's |
| `too_soon` | A song or a performer breaks spacing, or comes twice |

Later changes to the library, the policy or the log never move a booking. It's judged again each time that it's shown, and if it would now be refused, it shows that code as its `problem`.

## Names, twins and merges

Give each performer an entry of their own in `artists` or `featured`, since "Wizkid feat. Tems" would be taken for one name. Names and titles are the same if they differ only in case, accents, spaces or punctuation, so an artist can't have both Ọkọ and Oko. Other spellings, such as A$AP and ASAP, are different names. Performers have no aliases, so keep to one name for each: "2Baba" and "2face" would be two people, and wouldn't be spaced from each other.

In scripts such as Devanagari, Tamil and Thai, a vowel sign is part of the spelling, so सोनू and सोना differ for spacing, twins and searches. The rule for any mark is that a script's own marks count, such as a virama, a nukta, a Thai tone mark or a Japanese voicing mark, except in Latin, Greek, Cyrillic, Arabic and Hebrew, where none do. Accents that scripts share never count. Symbols such as ♭ are ignored, as punctuation is, so write "B flat".

A song that's recorded twice is called a twin. A new song or a correction gets 409 `song_exists` if another song has the same title and either the same artists, or the same people however they're divided between `artists` and `featured`. Other twins aren't recognized, such as one with a misspelled title. Those, and any that were recorded before they were refused, have two play histories until they're merged:

    api /songs --json '{"title": "Essense", "artists": ["Wizkid"], "is_local": true, "language": "pidgin"}'
    api /songs/3/merge --json '{"into": 2}'

That moves song 3's edits and their plays to song 2, and removes song 3. Anyone who was on song 3 and isn't on song 2 becomes a guest on the moved edits. It can't be undone.

## The policy

An admin sets these with `PUT /policy`. A producer can give another `overlap_seconds` for one gap.

| The policy's field | At first | What it is |
|-|-|-|
| `artist_spacing_minutes` | 60 | The least time between two plays that share a performer |
| `song_spacing_minutes` | 180 | The least time between two plays of a song, in any edits |
| `overlap_seconds` | 3 | How long each song plays over the end of the one before |
| `target_window_minutes` | 180 | The plays that start this long before the gap count toward the targets |
| `local_percent` | 70 | The least share of songs that should be local |
| `language_percents` | `{}` | The same for languages, as in `{"yoruba": 20, "hausa": 15}` |

A song counts toward one language. A target may name a language that no song has, so check its spelling.

## Routes

Every route but `/healthz` needs a bearer token. A librarian may do all that a producer may, and an admin all that a librarian may. Lists take `limit` and `after`, which is the last page's `next`. A write that's repeated with the same `Idempotency-Key` header gets the first reply, except for a new token, or 409 if a song in that reply has since been merged away.

| Route | Who | Takes (`?` is optional) |
|-|-|-|
| `GET /fills` | producer | `seconds`, `bulletin_at?` (else the gap starts now), `overlap_seconds?`, `limit?` (5, and at most 50), `opens_with?`, `replaces?`, `aired?` |
| `POST /bookings` | producer | `seconds`, `bulletin_at`, `overlap_seconds?`, `songs` (one to four, each with `edit_id` and `seconds`), `replaces?`, `aired?` |
| `GET /bookings`, `GET /bookings/:id` | producer | Nothing. The latest bulletin is listed first |
| `DELETE /bookings/:id` | producer | `aired?`, in the query |
| `POST /plays` | producer | `edit_id`, `starts_at`, `seconds` |
| `GET /plays`, `DELETE /plays/:id` | producer | |
| `GET /songs`, `GET /songs/:id`, `GET /songs/:id/edits` | producer | `title?` searches the list of songs |
| `GET /policy` | producer | |
| `POST /songs`, `PATCH /songs/:id` | librarian | `title`, `artists`, `featured?`, `is_local`, `language` |
| `POST /songs/:id/merge` | librarian | `into`, the id of the song to keep |
| `POST /songs/:id/edits`, `PATCH /edits/:id` | librarian | `name`, `seconds`, `fade_points?`, `featured?`, `suits_mornings`, `is_withdrawn?` |
| `PUT /policy` | admin | All of the policy's fields |
| `GET /accounts` | admin | Nothing. It lists each one's `id`, `name` and `role` |
| `POST /accounts` | admin | `name`, and a `role` of `producer`, `librarian` or `admin` |
| `POST /accounts/:id/token` | admin | Nothing. The account's last token stops working. `ADMIN_TOKEN` doesn't, so to end that, change the setting and restart |

`GET /fills`, `POST /bookings` and `DELETE /bookings/:id` give 400 for a query parameter that they don't take, or that's empty. So does a cancellation or `GET /fills` whose body isn't empty. That comes before any 404 or 409, and changes nothing. The other routes ignore a query parameter that they don't take.

## Very large libraries

Most stations can skip this section. With 20,000 songs, an answer takes about half a second, and a search that gives up takes a few seconds.

**Questions.** Each question loads the whole library, and gets 507 if that and the search take over 256 MiB. These sizes are for songs of two edits, and the answers take one to five seconds:

| Each edit has | Edits that fit | Edits that get 507 |
|-|-|-|
| A short title, one artist with a short name, and one fade point | 400,000 | 500,000 |
| 30 fade points instead | 100,000 | 200,000 |
| One fade point, and 30 guests with Yoruba names of 200 characters | 6,000 | 12,000 |

A question that takes over 30 s gets 504, which the database's sorting alone could cause at around ten million edits. Dozens of questions at once on a library near the limit can get 503.

**Listing bookings.** With a play every four minutes, a page of 100 bookings takes 0.2 s if artists are spaced by an hour, and 4 s if by a week. With a week's spacing and 70 of the longest names on each of 400 plays, each booking takes half a second, so a page needs a smaller `limit` or it gets 504.

**Merges.** With the longest names, a song with 5,000 edits merges in under ten seconds, and one with 10,000 runs out of memory and gets 500.

**Starting.** Each start checks how every song's names are matched before it listens, however many there are. That takes about 5 s for 8,000 songs with the longest names, or 7 s for 600,000 ordinary ones, and a second more for each 10,000 songs whose matching has changed since the last start.

## Running the tests and proofs

Run `stet test` as you work. It starts a Postgres of its own, and takes about half a minute. Before a change lands, it has to pass these two commands, which take a few minutes. The scripts need Python 3 and psql.

```sh
stet prove --thorough
stet test --thorough --scripts
```

The comment at the top of src/main.stet says where to find things in the code, and NOTES.md lists the rules that a change has to keep. A module's tests are beside it, and their shared helpers are in src/scenes.tests. The scripts in test/ run the built server, with the helpers in test/harness.py. slow/library_sizes.py is run by hand, and says how.

## How sure it is

The compiler proves some of the rules for every input. The others are only tested, on examples and on random cases.

### Proved

**Every fill that's offered keeps these rules** (`answer` in src/fills.stet):
- It has one to four songs. The first starts with the gap, each other starts exactly one overlap before the one before it ends, and the last ends as the bulletin starts.
- Each song is heard by itself for at least a second, and stops at one of its edit's fade points or at its end.
- No performer and no song comes twice, however short the spacing is, or comes within its spacing of a play.
- No edit is unsuitable for mornings.
- With `opens_with`, its first song is that one.

An answer with no fills would keep them too. So it's only tested that the fills that exist are found, and that the best come first. Leaving withdrawn edits out of fills is only tested as well.

**A booking's songs are accepted just when they keep those same rules,** none of their edits is withdrawn, and the gap is free (`verdict_on` in src/sequences.stet). They're then shown as that fill would be. Otherwise the first problem that applies is given, with the first song at fault. Finding whether the gap is free, and saving, replacing or cancelling a booking, are only tested.

**The log is read far enough back and ahead.** Whatever the policy, a play outside the times that are asked for can't affect spacing or the targets (`times_that_matter` and `times_within` in src/station.stet). That the queries use those times, and a booking's use the right spacing and songs, is only tested.

**The search works out each fill's shortfall correctly.** It adds up the points by which the policy's targets would be missed, and rounds up to a hundredth (`best` in src/search.stet). It counts the fill, and just the plays that start in the window before the gap (`standing_of` in src/search_input.stet). A fill that does as well as another for every target never has the larger shortfall (src/targets.stet). That the reply shows this `shortfall`, with the right `counts`, is only tested.

**A merge takes nobody off an edit** (`guests_after_merge` in src/merges.stet). Everyone who was on the edit or on the duplicate is on the kept song or among the edit's new guests. Its own guests stay first and as they were, and each that's added comes from the duplicate and wasn't credited already. Saving the guests, moving the edits and the order of those added are only tested.

**The last check on a fill refuses nothing that it shouldn't.** `approve` (src/rules.stet) checks each fill on every call. It passes exactly the sequences that keep the rules of timing, fades, spacing and mornings, never panics, and can't refuse a fill that the search found (`suggest` in src/search.stet).

All of these proofs have the same limits:
- They start from what was loaded from the database. Reading the request, loading the right policy, edits, performers and plays, leaving out a replaced booking's plays, and writing the reply are only tested.
- Whether two names are the same performer is only tested. Songs with different ids count as different songs, even if one was recorded twice.
- They assume that no edit is loaded twice, that times are whole seconds and that the gap is before the year 9000.
- They don't guarantee an answer. A request could still panic outside `approve`, or run out of time or memory.

The rules of a fill are stated in src/on_air.stet, and the lemmas are in src/proofs/.

### Only tested

- The search finds every set of songs that fits, offers each once and in the right order, and says when it gave up. It's compared with trying every sequence, in thousands of small libraries, with and without a promised song (src/search.tests).
- It finds a fill that's hidden among 2,000 songs that are resting or share a few performers, without giving up, and does so after a promised song too (src/hard_gaps.tests).
- `opens_with` is read from the query, is refused unless it's a song's id, and works with the other parameters (src/promises.tests). The songs after it are varied (src/search.tests).
- The gap starts when the producer said, the queries return the right edits and plays with all of their performers, and the reply shows the right times, shortfalls and counts. Besides cases made by hand, the server on a real Postgres is compared with trying every sequence, while its songs, edits, log and policy change and its songs are merged at random (src/random_stations.tests).
- Bookings are made, refused, replaced, cancelled and given a `problem` as a plain model says, while the station changes at random, and every fill that's offered can be booked (src/random_stations.tests). Bookings that are made at the same time keep the rules, and a refused one changes nothing (src/bookings.tests).
- A parameter that's misspelled, misplaced or blank is refused in a question, a booking or a cancellation (src/inputs.tests).
- Two spellings of a name are matched, and names that differ in a vowel sign aren't, even in songs that were recorded earlier (src/names.tests, src/fills.tests and src/song_keys.tests).
- A song or a correction is refused just when it would make twins (src/twins.tests).
- A merge gives both songs' edits one play history, loses nothing that's written at the same time, and changes nothing if it's refused. No repeated write then names the song that's gone (src/merges.tests).
- Each route keeps to its roles and its limits on sizes. Writes are also made at the same time, and retried.
- The built server answers on libraries of 20,000 to 300,000 songs or refuses them with 507, starts again on large ones, and merges and books among other writers (the scripts in test/ and slow/).

### Checked by the database on every write

A fade point is inside its edit, a play is logged once, no two bookings share a second, no play is deleted while it's booked, no song is removed while it has an edit or an edit while it has a play, and no two songs have the same identity, which is a hash of the title and artists. Twins that only have the same people are refused by the server, and not by the database.
