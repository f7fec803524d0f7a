# Reviews

The four bugs from the two reviews of 2027-01-08 are fixed, and their questions are settled as README.md says.

## 2027-01-08, at cc3da83

### What was tried
These found nothing, apart from what's listed below.
- 2,000 questions on small random stations, with and without `opens_with`, against a separate program that tries every sequence. Where there was a fill (817), one was booked, asked for again with `replaces`, and cancelled.
- 18,720 questions on lifelike libraries of 60 to 6,000 songs, with popular guests, a few artists who have all the long songs, and plays logged ahead. None gave up or took over 3 s.
- Libraries made to be hard, with up to 61 performers on an edit. Some gave up and said so, in 13 s at most. Libraries of up to 600,000 edits.
- Odd names, times, parameters and corrections, and paging at the first and last allowed times.
- Strangers and each role, a replaced token, retries, ten producers at once, and killing the server while it was booking. After a restart, the retries left each of 600 bookings there once, with all its plays.

### Bugs

**1. Different names in Indian scripts are taken for one, so the producer is told that nothing fits when something does.** Start with the starting policy and an empty log. Record "One" by सोनू (Sonu) with an edit of 200 s, and "Two" by सोना (Sona) with an edit of 246 s, both suiting mornings. Ask `GET /fills?seconds=443`.
- Right: one fill of both songs, as there is when the names are typed Sonu and Sona. They differ in a vowel, and not in "case, accents, spaces or punctuation", so NOTES.md's rule 6 applies.
- Seen: 200, no fills, and `"is_complete": true`. Once "One" has been logged half an hour before the gap, "Two" isn't offered for 246 s either, and booking it gets 409 `too_soon`.
- Titles have the same fault. An artist who has माला (Mala) can't have मेला (Mela), which gets 409 `song_exists` and should get 201. So do दिन and दान, Tamil காதல் and கதல, and "Prelude in B" and "Prelude in B♭".

**2. On a very large library, `GET /fills` gets 500, and in the built program it does so at random.** Load songs that have a short title, one artist and two edits of one fade point each, and an empty log. On an idle server, ask `GET /fills?seconds=423&bulletin_at=2027-03-01T07:00:00Z` several times, one after another.
- Right: 200 with fills, or 507 if the library takes over 256 MiB. README.md gives only that limit, and says that 200,000 edits fit.
- Seen: 500, "this needs more CPU time than a request's limit of 250 ms: ask for less at a time". The producer has no way to ask for less. The sizes below are from one four-core machine, and are far above the 20,000 songs that the tests use.

| Edits | `tmp/main` | `stet run` |
|-|-|-|
| 100,000 | All 200 | All 200 |
| 120,000 | All 200 | 3 of 5 got 500 |
| 200,000 | All 200 | All 500 |
| 250,000 | 1 of 10 got 500 | All 500 |
| 300,000 | 3 of 10 got 500 | All 500 |
| 400,000 | 7 of 10 got 500, and the rest 200 | All 500 |
| 600,000 | All 507 | All 507 |

### For the owner to decide
Each of these was seen. They look deliberate, but could hurt a user.
- **Cancelling a booking that has already gone out erases its plays,** unless `aired` is given. Jailer was booked for a bulletin ten minutes ago. After `DELETE /bookings/1` the log was empty, and Jailer was offered for a gap starting now. Should a past booking need an explicit `aired`?
- **A misplaced or misspelled query parameter is ignored,** though an unknown field in a body gets 400. Cancelling with `{"aired": 1}` in the body, or with `?aird=1`, gets 204 and erases the aired play. `open_with=2` gets a fill that opens with another song.
- **A replacement can be booked on top of a song that aired.** Replacing a one-song booking with another song for the same gap, with `aired: 1`, gets 201. The log then has both songs starting in the same second.
- **A search that gives up may offer nothing, though one song fits the gap exactly.** That took 20,000 songs, ten language targets, a gap of 2,300 s, and two artists who have all the other long songs and are only clear after 1,400 s. The song that fits does badly for the targets. Would the producer rather be offered it?
- **Another spelling of a name escapes spacing, with no warning.** "A$AP Rocky" and "ASAP Rocky" were offered back to back, and so were "Wizkid feat. Tems" and "Tems". Wizkid's "Essense" was offered 90 minutes after his "Essence".
- **An artist can't have both Ọkọ and Oko,** which are different Yoruba words. The second gets 409 `song_exists`.

## 2027-01-08, at a8aa954

This looked where the review above didn't. The code is the same, so its two bugs are still open.

### What was tried
These found nothing, apart from what's listed below.
- Two copies of the server started together on one database, with 16 callers racing: twins made by new songs and by corrections, three songs merged in a ring, two replacements and a cancellation of one booking, a booking against the same play logged by hand, and one retry key sent to both copies.
- Ten years of log (1.3 million plays) with 20,000 songs. A question took under a second, with or without `replaces`, and 32 at once took 2.5 s.
- 9,840 questions on libraries of 4 to 100 songs, with up to 8 edits of 30 fade points each, checked just for errors, time and giving up. All got 200, in under 3 s.
- Names that look like SQL or an array's syntax, paged searches for `%`, `_` and `\`, empty and repeated parameters, nulls and repeated keys in bodies, bad cursors, and retries after a merge.
- Restarting on libraries of up to 600,000 songs.

### Bugs

**1. With a very large library, the server runs until it's stopped, and then won't start again.** On an empty database, `POST /songs` 8,000 times, each with 10 artists and 30 guests. Make each title and name a different number followed by "Ọjọ́ Ìbùkún " repeated, cut to 200 characters. Give one song an edit of 246 s. Every song gets 201, and `GET /fills?seconds=246` gets its fill. Stop the server, and start it.
- Right: it starts. Every song is within NOTES.md's sizes, and the only limit that README.md puts on the library is a 507 from `GET /fills`.
- Seen: it exits with 1, saying "A transaction was rolled back, because it was idle for longer than its limit". No route can then be reached, even to merge or shorten the songs.
- Ordinary names do it too, in far greater numbers. Those were loaded by SQL, with a title and four performers of about 20 characters each, and the server's first start on them worked. The sizes are from `tmp/main` on one four-core machine, and few stations would reach them.

| Songs | Restarts that failed |
|-|-|
| 3,000 with the longest names | 0 of 3 |
| 5,000 with the longest names | 2 of 3 |
| 8,000 with the longest names | 5 of 5 |
| 350,000 with ordinary names | 0 of 3 |
| 400,000 with ordinary names | 3 of 4 |
| 600,000 with ordinary names | 5 of 5 |

**2. A retried write of an edit names a song that has been merged away.** This is minor, and nothing is written twice. Send `POST /songs/9/edits` with an `Idempotency-Key`, merge song 9 into song 2, and send the first request again.
- Right: 409, since README.md says that a repeat gets "409 if a song in that reply has since been merged away". A retried booking does get that.
- Seen: 201 with `"song_id": 9`, though that song is gone and the edit is song 2's. A retried `PATCH /edits/:id` gets 200 with the same id.

### For the owner to decide
Each of these was seen. The notes allow them, but they could hurt a user.
- **Every fill that's offered can have the same song, though hundreds that rank the same don't.** With the starting policy, record the foreign "Hello" (246 s) first, and then 40 local songs by different artists, half of 180 s and half of 246 s. Log ten other local songs in the hour before the gap. All five fills for 423 s open with Hello, and so do the first 20 of 50, though 400 pairs without it also have a shortfall of 0. After a promised song of 150 s, all five for 570 s have Hello second. A station's only Hausa song did the same once its target was met. NOTES.md doesn't promise variety, but TICKET.md says that the songs after a promised one "are still varied among fills that rank the same". Should that be a rule?
- **The search can give up on a library of seven songs.** With 8 edits of 30 fade points on each, various guests and ten language targets, a gap of 576 s got two of the five fills asked for, and `"is_complete": false`. Of the 9,840 questions above, 256 gave up, though each offered at least one fill.
- **A booked song that's also logged by hand counts twice,** if it went out a second late. Logging it gets 201, `counts` has both plays, and the booking shows `too_soon`. Should the log warn of a play that overlaps another of the same edit?
- **An empty `bulletin_at` counts as left out,** though an empty `opens_with`, `aired` or `limit` gets 400. So a blank field gets fills that are timed and spaced for a gap starting now. An empty `replaces` or `overlap_seconds` is ignored too.
- **A target for a language that no song has is accepted with no warning.** With `{"yorba": 50}`, a Yoruba song ranks no higher than an English one, and both have a shortfall of 50.
