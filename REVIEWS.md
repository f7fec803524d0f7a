# Reviews

## 2027-01-08, at cc3da83

### What was tried
These found nothing, apart from what's listed below.
- 2,000 questions on small random stations, with and without `opens_with`, against a separate program that tries every sequence. Where there was a fill (817), one was booked, asked for again with `replaces`, and cancelled.
- 18,720 questions on lifelike libraries of 60 to 6,000 songs, with popular guests, a few artists who have all the long songs, and plays logged ahead. None gave up or took over 3 s.
- Libraries made to be hard, with up to 61 performers on an edit. Some gave up and said so, in 13 s at most. Libraries of up to 600,000 edits.
- Odd names, times, parameters and corrections, and paging at the first and last allowed times.
- Strangers and each role, a replaced token, retries, ten producers at once, and killing the server while it was booking. After a restart, the retries left each of 600 bookings there once, with all its plays.

### Bugs

**1. Different names in Indian scripts are taken for one, so the producer is told that nothing fits when something does.** Start with the starting policy and an empty log. Record "One" by सोनू (Sonu) with an edit of 200 s, and "Two" by सोना (Sona) with an edit of 246 s, both suiting mornings. Ask `GET /fills?seconds=443`.
- Right: one fill of both songs, as there is when the names are typed Sonu and Sona. They differ in a vowel, and not in "case, accents, spaces or punctuation", so NOTES.md's rule 6 applies.
- Seen: 200, no fills, and `"is_complete": true`. Once "One" has been logged half an hour before the gap, "Two" isn't offered for 246 s either, and booking it gets 409 `too_soon`.
- Titles have the same fault. An artist who has माला (Mala) can't have मेला (Mela), which gets 409 `song_exists` and should get 201. So do दिन and दान, Tamil காதல் and கதல, and "Prelude in B" and "Prelude in B♭".

**2. On a very large library, `GET /fills` gets 500, and in the built program it does so at random.** Load songs that have a short title, one artist and two edits of one fade point each, and an empty log. On an idle server, ask `GET /fills?seconds=423&bulletin_at=2027-03-01T07:00:00Z` several times, one after another.
- Right: 200 with fills, or 507 if the library takes over 256 MiB. README.md gives only that limit, and says that 200,000 edits fit.
- Seen: 500, "this needs more CPU time than a request's limit of 250 ms: ask for less at a time". The producer has no way to ask for less. The sizes below are from one four-core machine, and are far above the 20,000 songs that the tests use.

| Edits | `tmp/main` | `stet run` |
|-|-|-|
| 100,000 | All 200 | All 200 |
| 120,000 | All 200 | 3 of 5 got 500 |
| 200,000 | All 200 | All 500 |
| 250,000 | 1 of 10 got 500 | All 500 |
| 300,000 | 3 of 10 got 500 | All 500 |
| 400,000 | 7 of 10 got 500, and the rest 200 | All 500 |
| 600,000 | All 507 | All 507 |

### For the owner to decide
Each of these was seen. They look deliberate, but could hurt a user.
- **Cancelling a booking that has already gone out erases its plays,** unless `aired` is given. Jailer was booked for a bulletin ten minutes ago. After `DELETE /bookings/1` the log was empty, and Jailer was offered for a gap starting now. Should a past booking need an explicit `aired`?
- **A misplaced or misspelled query parameter is ignored,** though an unknown field in a body gets 400. Cancelling with `{"aired": 1}` in the body, or with `?aird=1`, gets 204 and erases the aired play. `open_with=2` gets a fill that opens with another song.
- **A replacement can be booked on top of a song that aired.** Replacing a one-song booking with another song for the same gap, with `aired: 1`, gets 201. The log then has both songs starting in the same second.
- **A search that gives up may offer nothing, though one song fits the gap exactly.** That took 20,000 songs, ten language targets, a gap of 2,300 s, and two artists who have all the other long songs and are only clear after 1,400 s. The song that fits does badly for the targets. Would the producer rather be offered it?
- **Another spelling of a name escapes spacing, with no warning.** "A$AP Rocky" and "ASAP Rocky" were offered back to back, and so were "Wizkid feat. Tems" and "Tems". Wizkid's "Essense" was offered 90 minutes after his "Essence".
- **An artist can't have both Ọkọ and Oko,** which are different Yoruba words. The second gets 409 `song_exists`.
