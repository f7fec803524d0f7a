# Notes

## Open questions
None.

## What must always hold
1. The music ends exactly when the bulletin starts: played lengths minus overlaps equal the gap to the second, with one to four songs and no silence.
2. A song is only ever faded where the librarian said that it can be.
3. Nobody is heard again too soon, even if they were only featured, and no song is, even in another edit.
4. An edit that's marked unsuitable for mornings is never offered, at any hour.
5. The sequences that best meet the targets come first, and we're never told that nothing fits when something does. A search that gives up says so.
6. With `opens_with`, every fill begins with that song, as the gap starts.
7. An offered fill can be booked, if nothing has changed and its gap is free.
8. A booking keeps every rule of a fill when it's made, and no two bookings share a second, even if others are writing at the same moment. While it exists, all its plays are in the log.
9. A merge loses no edit and no play, even if others are writing at the same moment. Afterwards, all the edits of both songs share one play history, and everyone who was spaced for an edit still is.
10. A refused request changes nothing.
11. A misspelled, misplaced or blank parameter never erases a play, and never gets fills for another question.
12. Names that differ in a vowel sign are different, and those that differ only in case, accents, spaces or punctuation are the same.
13. The server starts on any library that it has accepted.

## Other rules
These are the ones that neither SPEC.md nor README.md gives.

### Fills
- Spacing runs from the end of one play to the start of the next. Plays that are logged ahead count too, and each song is judged at its own place in the gap.
- A guest on one edit is only spaced for that edit. A guest on the song is spaced for all of them.
- A shortfall is ranked as it's shown, after rounding. Among fills that rank the same, the search favors songs that it hasn't offered yet and those that have rested longest.
- A promised song counts in the shortfall. Only fills that open with it count toward `limit`, and it's the songs after it that are varied. Its id gets 400 if it doesn't fit in 64 bits, and only gets 404 once `replaces` and `aired` have been checked.
- Asking for fills reserves and logs nothing, and is answered even for a gap that's taken.

### Bookings
- A booking needn't have been offered, may be in the past, and is never refused for the targets.
- A booking gets 400 for bad input, then 404 for an unknown booking or edit, and then any 409. Of two songs that clash, the later is the one at fault.
- A booking's gap ends as its bulletin starts, so another can start in that second. Plays logged by hand take no gap.
- Booked plays count like any others. So do aired ones, which keep their ids. An `aired` above the booking's number of songs, or above 0 with no booking named, gets 400.
- Any producer may read, replace or cancel any booking. A replacement has a new id, and may be for any gap. A cancelled or replaced booking is in no list, and its id gets 404, but retrying the request that made it still gets the first reply and books nothing.
- No correction, merge, change of policy or play logged by hand is refused for a booking's sake. A booking is shown with the library's current details, and its `problem` is the one that rebooking it in its place would have, with its own overlap and nothing aired.

### The library and the log
- The log takes plays that break the rules or overlap each other. It refuses one that's longer than its edit, or that has the same edit and start as another.
- An edit is never deleted, and a song only by being merged. A withdrawn edit's plays still count, and a correction applies to past plays too.
- Titles, and searches for them, are matched as names are. The apostrophe of Hausa's ʼy is punctuation, letters such as ɗ, ǝ, ɔ and ø match their plain forms, and "&" doesn't match "and". A mark only counts after a letter, so a name that has nothing but marks is blank.
- An edit's own guests don't count toward twins. Twins that are already recorded can be corrected in any way that makes no new match, so two with the same people can't be given the same artists, or the other way around. If a change to how names are matched gives two songs the same title and artists, they're such twins, and the server logs them at startup.
- A merge doesn't change the kept song, whose locality and language then apply to all the plays. Every edit moves with its id and details, even a withdrawn one, and its added guests are spelled as on the duplicate, artists first. The duplicate's id then gets 404, and its title and people can be used again.
- A merge gets 404 if either song is unknown, then 400 `same_song` if they're one song, or `too_many_guests` if an edit would have over 30.

### Accounts and limits
- Accounts are listed in order of id, and are never removed.
- A language is any 2 to 40 lower-case letters or hyphens. The languages' targets can't add up to over 100%.
- Times are whole seconds, in the years 1970 to 8999. A gap is limited by its bulletin's time, so it and its booked plays can start just before 1970.
- The limits are two hours for an edit or a gap, a minute for an overlap, a week for a spacing or the window, 10 languages with targets, 200 characters in a name, 10 artists and 30 guests on a song, and 30 guests and 30 fade points on an edit.
