# Notes

## Open questions
None.

## What must always hold
1. The music ends exactly when the bulletin starts: played lengths minus overlaps equal the gap to the second, with one to four songs and no silence.
2. A song is only ever faded where the librarian said that it can be.
3. Nobody is heard again too soon, even if they were only featured.
4. A song isn't heard again too soon, even in another edit.
5. An edit that's marked unsuitable for mornings is never offered, at any hour.
6. The sequences that best meet the targets come first, and we're never told that nothing fits when something does. A search that gives up says so.
7. After a merge, all the edits of both songs share one play history.
8. A merge loses no edit and no play, even if others are writing at the same moment.
9. Everyone who was spaced for an edit before a merge is still spaced for it afterwards.
10. A booking keeps every rule of a fill when it's made, and no two bookings share a second, even if others are writing at the same moment.
11. While a booking exists, all its plays are in the log.
12. A refused request changes nothing.
13. An offered fill can be booked, if nothing has changed and its gap is free.
14. With `opens_with`, every fill begins with that song, as the gap starts.
15. A misspelled, misplaced or blank parameter never erases a play, and never gets fills for another question.
16. Names that differ in a vowel sign are different, and those that differ only in case, accents, spaces or punctuation are the same.
17. The server starts on any library that it has accepted.

## Other rules
- The station has one overlap, used between every two songs, and a producer may override it for one gap. Nothing overlaps the start of the gap or the bulletin.
- An edit's end is a permitted stop, so an edit with no fade points can be played whole.
- Targets are minimum shares of the songs played, and a song counts for one language.
- A search that gives up offers only the fills that it knows are best, and says that it gave up. So it can offer none though some fit.
- Spacing runs from the end of one play to the start of the next. Plays that are logged ahead count too, and each song is judged at its own place in the gap.
- A fill never has a performer or a song twice, however short the spacing is.
- A guest on one edit is only spaced for that edit. A guest on the song is spaced for all of them.
- Every song in a fill is heard by itself for at least a second.
- A set of songs is offered once, in one order and with one choice of edits and fades.
- Among fills that rank the same, the search favors songs that it hasn't offered yet and those that have rested longest, but doesn't promise to.
- The song in `opens_with` is one of a fill's songs, in any edit and at any stop, and counts in its shortfall. Only fills that open with it are ranked and count toward `limit`, and it's the songs after it that are varied.
- A promised song is offered however badly it does for the targets, but keeps every other rule. If it's too soon, or has no edit that can be offered, there are no fills, and no other song opens in its place.
- An `opens_with` that isn't a whole number that fits in 64 bits gets 400. Any other that's no song's id gets 404, once `replaces` and `aired` have been checked.
- Asking for fills reserves and logs nothing, and is answered even for a gap that's taken. The producer books a sequence, or logs what's played by hand.
- A booking logs each song at its place in the gap. It's judged as a fill is, against the library, policy and log as they stand. It needn't have been offered, may be in the past, and is never refused for the targets.
- A booking gets 400 for bad input, then 404 for an unknown booking or edit, then 409 for the first of `not_playable`, `does_not_fit`, `gap_taken` and `too_soon`. The first and last name the first song at fault, which is the later of two that clash.
- A booking's gap ends as its bulletin starts, so another can start in that second. Plays logged by hand take no gap.
- Booked plays count like any others. Only they have a `booking_id`, and deleting one gets 409 `play_is_booked`.
- With `replaces`, fills are found and a booking is judged as though the old booking and its plays weren't there. The new booking has a new id, and may be for any gap. A cancelled or replaced booking is in no list, and its id gets 404.
- The plays of an old booking's first `aired` songs stay, with their ids, as ordinary plays, and count in the answer or the judgement. An `aired` above its number of songs, or above 0 with no booking named, gets 400.
- Corrections, merges, policy changes and plays logged by hand never move or remove a booked play, and are never refused for a booking's sake. A booking is shown with the library's current details, and has a `problem` just when rebooking it in its place, with its own overlap and nothing aired, would be refused.
- Any producer may read, replace or cancel any booking.
- A retried booking gets its first reply, and books nothing, even if it has since been cancelled or replaced. It gets 409 if one of its songs has since been merged away.
- The log takes plays that break the rules or overlap each other. It refuses one that's longer than its edit, or that has the same edit and start as another.
- An edit is never deleted, and a song only by being merged into another. A withdrawn edit isn't offered, and its plays still count. A correction applies to past plays too.
- Names are the same if they differ only in case, accents, spaces or punctuation, which includes the apostrophe of Hausa's ʼy, or in letters that are also typed as plain ones, such as ɗ, ǝ, ɔ and ø. A search for a title ignores the same differences.
- A mark only counts after a letter, so a name that has nothing but marks is blank.
- Performers have no aliases, so "&" and "and", or "2Baba" and "2face", make different performers. Titles that differ only in accents, such as Ọkọ and Oko, are the same.
- Two songs are twins if they have the same title, and either the same artists or the same people, however those are divided between artists and the song's guests. An edit's own guests don't count. A new song or a correction that would make twins gets 409 `song_exists`. Misspellings aren't guessed at.
- Twins that are already recorded stay until they're merged, each with its own plays. They can be corrected in any way that makes no new match, so two with the same people can't be given the same artists, and two with the same artists can't be given the same people.
- If a change to how names are matched shows two recorded songs to have the same title and artists, they're such twins, and the server logs them at startup.
- A merge doesn't change the kept song, whose locality and language then apply to all the plays. Every edit of the duplicate, withdrawn or not, moves to it with its id, details and plays.
- Anyone on the duplicate who isn't on the kept song is added once to each moved edit's guests, unless they're there already. They go after its own guests, artists first, spelled as on the duplicate.
- A merged duplicate is in no list, its id gets 404, and its title and people can be used again.
- A merge gets 404 if either song is unknown, then 400 `same_song` if they're one song, or `too_many_guests` if an edit would have over 30. A refused merge changes nothing.
- Only an admin can list the accounts, in order of id, with just the id, name and role of each. Accounts aren't removed, and replacing a token ends its access.
- A language is any 2 to 40 lower-case letters or hyphens, and has to be spelled in a target as it is on the songs. The languages' targets can't add up to over 100%.
- A shortfall is rounded up to a hundredth of a point, and ranked as it's shown.
- Times are whole seconds, in the years 1970 to 8999, and replies give them in UTC. A gap is limited by its bulletin's time, so it and its booked plays can start just before 1970.
- Sizes: two hours for an edit or a gap, a minute for an overlap, a week for a spacing or the window, 10 languages with targets, 200 characters in a name, 10 artists and 30 guests on a song, and 30 guests and 30 fade points on an edit.
