# Notes

## Open questions
- **Is an edit that's unsuitable for mornings ever offered later in the day?** SPEC.md says "never", so it isn't, at any hour.
- **Who sets the overlaps?** SPEC.md doesn't say. The station has one overlap, used between every two songs, and the producer can give another for one gap. Nothing overlaps the start of the gap or the bulletin.
- **Is the end of an edit a permitted fade point?** It's taken to be, so an edit with no fade points can be played whole.
- **Are the targets shares of songs or of airtime, and can they be overshot?** They're taken as minimum shares of the songs played, and a song counts for one language.

## What must always hold
1. The music ends exactly when the bulletin starts: played lengths minus overlaps equal the gap to the second, with one to four songs and no silence.
2. A song is only ever faded where the librarian said that it can be.
3. Nobody is heard again too soon, even if they were only featured.
4. A song isn't heard again too soon, even in another edit.
5. An edit that's marked unsuitable for mornings is never offered.
6. The sequences that best meet the targets come first, and we're never told that nothing fits when something does.
