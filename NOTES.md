# Notes

## Rules that must always hold
1. Cloud, a missing pass or any other missing news never ends a fire, and nor does a pass whose
   detections are still on their way, or one that saw the fire's own ground hot.
2. Every detection belongs to exactly one fire, or is set aside with a reason. None is lost, skipped
   or counted twice, even if a service's URL changes.
3. A fire's name always leads to its detections. After a merger, both earlier names lead to the
   combined record. That goes for its number, and for every radio name that it has had.
4. Heat next to a fire that hasn't ended joins that fire, however late it's reported. The one
   exception is heat from after an ending that an update found, while that ending is only in doubt,
   so missing news never merges a fire that was found ended.
5. A service that's down, a crash or a power cut loses nothing, and the report says when its picture
   is incomplete.
6. A failed call never keeps an ended fire open once the same news has been read to the end. The
   exception is a fire whose pass was corrected, if its ground is dropped from the area before the
   correction and its heat have been read to the end. The services aren't asked about dropped
   ground, so rule 1 can keep that fire open until the area takes it in again.
7. Every fire that hasn't ended is named in the morning report.
8. A fire is never reported as farther from a village than its nearest hot cell is.
9. A distance of growth that's printed with a direction is one that the fire ran within one compass
   point of that direction.
10. Cloud, a missing pass or passing time never lowers a village's level, unless fires merge or
    become NO LONGER WATCHED.
11. A village is never CLEAR without a full view in the last 24 hours.
12. Naming a fire changes nothing but names, and a refused name leaves the record as it was.
13. A service's URL can't be read in the record or the output. The exception is a key that the
    service itself echoes in a cursor or an unusable item. Both are saved as they came, and `aside`
    lists such an item.

## Other rules
These are the ones that neither SPEC.md nor README.md gives.

### Detections and passes
- Detections with the same service, time and position are one.
- A detection is set aside if its cell touches an industrial site's circle, if it's outside the area,
  or if it's dated more than an hour ahead of both the clock and the record's latest pass. These are
  screened again at each update, but one that's in a fire stays there.
- A pass that's sent again replaces the earlier one, even if the area or the provider has changed.
  If its swath and clouds are the same, it still counts for ground that's no longer watched, so
  narrowing the area doesn't reopen the fires there. That goes for each former area whose detections
  all came, even if a feed broke off in between.
- If two providers place a pass's heat differently, the detections of both are kept, so the pass no
  longer matches its count.
- An item that can't be read, or a pass that's dated more than an hour ahead, is set aside for good,
  and its feed carries on. Items with the same text are listed once. Such a pass withdraws any known
  one with its time, until it's sent again. If even its time can't be read, none is withdrawn.
- A clock that's hours slow therefore loses the latest passes. Their heat is still filed once it's no
  longer in the future, but fires take longer to end.

### Reading the feeds
- A call is tried up to three times. A feed gets 5 minutes in an update, and the next carries on.
  If its cursor has expired it's read again from the start, but only once in an update.
- If a feed of passes breaks off, a correction in it withdraws the known pass at once, but only takes
  its place when the feed has been read to the end. If the URL changes before then, a pass whose
  versions disagree stays withdrawn until it's sent again.
- A URL counts as read from once an update has tried it, even if every call failed.
- Changing the area reads both services again from the start. The area can't cross the 180° meridian.

### Joining and ending
- Two hot cells are nearby if there's up to 1 km of ground between them, however far apart in time
  they are. That's measured north-south and east-west, so it's more on a diagonal.
- Fires are named F1, F2 and so on as they're found, and a merged fire goes by its lowest number.
  Spots that start and meet within one update get one name. A merger is dated by the update that
  found it, and is never undone.
- Quiet passes that are reported after a fire's later heat don't split it, and it counts as having
  burned throughout. Late heat beside it from that lull joins it too.
- An ending isn't undone if the fire would still have ended before the later heat, counting the
  passes that were quiet for it and are now in doubt. A pass that was never quiet for it doesn't
  count. One that hasn't yet been asked about ground that late heat added to the fire is in doubt.
- A correction is for watched ground if it hides a cell that's centered in the area, or the 1 km
  around that cell.
- An ending that has been undone is forgotten, and the fire joins heat like any other.
- A saved record's ended fires are those that have ended by today's rules. So one that an earlier
  version called ended while its ground was hot goes on, and merges with any later fire beside it.
- Heat on a fire's ground counts even if its pass hasn't been reported.

### Radio names
- A name is like a fire's number if it's an F and then only digits, even if no fire has that number
  yet. A fire can go back to a name of its own.
- A fire with no radio name takes that of the first named fire that merges into it. Naming any part
  of a merged fire names the whole.
- `show` takes a radio name as the number that the fire had when it was last given that name.
- A name's characters are counted as a person sees them, and an accent is the same whether it's
  typed with its letter or after it. A tab or a line break is refused even at either end, as are
  marks that change the direction of text, and bytes that aren't UTF-8.

### Extent and growth
- Extent is all the ground that a fire's cells have ever covered, so 1 km cells can overstate it.
  Village distances are from that ground too.
- Growth is the new ground in the 24 hours up to a fire's last heat, or since it was last seen before
  that, and is followed from pass to pass. It has no direction if most of it cancels out. A cell
  isn't new ground if it or an older cell has the other's center.
- Growth's distance is that of the longest run. If that run is two or more of the eight compass points
  from the way that most of the growth went, both are given, as in "mostly to the west, but farthest
  to the east". That's unless a run within one point of that way would print as the same length.
- When fires have merged, each one's growth is measured from where it started. But if none was seen
  to run more than half as far as a new one broke out from the rest, that jump is the growth.

### Villages
- In a fire that the 375 m service has seen, a 1 km cell can be live like any other.
- If live cells tie on both distance and time, the direction is that of the first in the record.
- A village's square is measured to the meter. A pass was asked about it if the areas that the pass
  still counts for have all of it between them.
- A full view that's dated ahead of the clock counts as being in the last 24 hours.
- A fire's nearest village is the first that `show` lists for it, so there's only one.

### The report
- It's in English, and its times are in the district's zone.
- It lists burning and unseen fires first, then quiet ones, ended ones and those no longer watched,
  each by how near it is to a village.
- "Since then" only counts passes that have been reported. It lists one with heat on the fire's
  ground as that, whatever its cloud, and a clear pass from before that heat as clear and quiet.
- A fire within 1 km of a site or of the area's edge carries a warning.
- How much of the area was seen is judged at 400 points, so a small cloud can fall between them.
- The report and `villages` say INCOMPLETE for each of these gaps:
  - A service failed in the last update, or in the last 24 hours it wasn't asked or had no pass.
  - It sent an unusable item in the last 24 hours. One that comes again is a new gap, unless its feed
    was being read from the start in that update.
  - The area has been widened since the last update.
  - A pass's detections don't match its count, or detections have come without their pass and aren't
    dated over a day ahead. That lasts until the pass is 24 hours old, and later ones at least as
    sharp have between them seen all of the area clear.
  - Heat that's set aside as industrial touches no site in today's file, even if it's now outside the
    area. It only affects a level once the next update has screened it again.

### The record
- `update` and `name` wait for any other run of either to finish.
- The record is never pruned, and a damaged one is refused and left alone.
