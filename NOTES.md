# Notes

## Open questions about the spec
1. Should the services still be asked about dropped ground, until a fire there has had all of its
   news? Today they aren't. So if one of an ended fire's passes is corrected, and the area is narrowed
   before the correction and its heat have been read to the end, that pass stops counting for the
   dropped ground. That can leave the fire open until the area takes it in again. Rule 1 outranks
   rule 17 there.

## Rules that must always hold
1. Cloud, a missing pass, or a pass whose detections are still on their way never ends a fire.
2. Every detection belongs to exactly one fire, or is set aside with a reason. None is lost, and
   none is counted twice.
3. A fire's name always leads to its detections. After a merger, both earlier names lead to the
   combined record. That goes for its number, and for every radio name that it has had.
4. Heat next to a fire that hasn't ended joins that fire, however late it's reported. The one
   exception is heat from after an ending that an update found, while that ending is only in doubt.
5. A service that's down, a crash or a power cut loses nothing, and the report says when its picture
   is incomplete.
6. A fire is never reported as farther from a village than its nearest hot cell is.
7. A fire never ends on a pass that saw its own ground hot.
8. Missing news never merges a fire that was found ended, and never ends a fire.
9. Every fire that hasn't ended is named in the morning report.
10. Cloud, a missing pass or passing time never lowers a village's level, unless fires merge or
    become NO LONGER WATCHED.
11. A village is never CLEAR without a full view in the last 24 hours.
12. Naming a fire changes no fire's detections or state, and no village's level.
13. A refused name leaves the record as it was.
14. A distance of growth that's printed with a direction is one that the fire ran within one compass
    point of that direction.
15. Changing a URL never skips a detection, or counts one twice.
16. A service's URL can't be read in the record or the output.
17. A failed call never keeps an ended fire open once the same news has been read to the end.

## Other rules
- Two hot cells are nearby if there's up to 1 km of ground between them. That's measured north-south
  and east-west, so it's more on a diagonal.
- There's no limit on the time between a fire's detections. Heat where a fire has ended is a new fire.
- A merger is never undone. An ending that has been undone is forgotten, and the fire joins heat
  like any other.
- A saved record's ended fires are those that have ended by today's rules. So one that an earlier
  version called ended while its ground was hot goes on, and merges with any later fire beside it.
- An ending isn't undone if the fire would still have ended before the later heat, counting the
  passes that were quiet for it and are now in doubt. A pass that was never quiet for it doesn't
  count. One that hasn't yet been asked about ground that late heat added to the fire is in doubt.
- A correction is for watched ground if it hides a cell that's centered in the area, or the 1 km
  around that cell.
- Quiet passes that are reported after a fire's later heat don't split it, and it counts as having
  burned throughout. Late heat beside it from that lull joins it too.
- Fires are named F1, F2 and so on as they're found, and a merged fire goes by its lowest number.
  Spots that start and meet within one update get one name. A merger is dated by the update that
  found it.
- A radio name never moves. It's refused if another fire has ever had it, or if it's an F and then
  only digits, which is or could become a fire's number. A fire can go back to a name of its own.
- A merged fire keeps the radio name of its lowest number. If that has none, it takes the name of
  the first named fire that merges into it. Naming any part of it names the whole.
- `show` takes a radio name as the number that the fire had when it was last given that name.
- A radio name's characters are counted as a person sees them, and an accent is the same whether
  it's typed with its letter or after it. A tab or a line break is refused even at either end, as
  are marks that change the direction of text, and bytes that aren't UTF-8.
- Detections with the same service, time and position are one. A pass that's sent again replaces the
  earlier one, even if the area has changed. If its swath and clouds are the same, it still counts
  for ground that's no longer watched, so narrowing the area doesn't reopen the fires there. That
  goes for each earlier area whose detections all came, even if a feed broke off in between.
- A detection is set aside if its cell touches an industrial site's circle, if it's outside the area,
  or if it's dated more than an hour ahead of both the clock and the record's latest pass. These are
  screened again at each update, but one that's in a fire stays there.
- A fire within 1 km of a site or of the area's edge carries a warning.
- Heat on a fire's ground counts even if its pass hasn't been reported. "Since then" only counts
  passes that have been, and lists one with such heat as that, whatever its cloud. A clear pass
  from before that heat is still listed as clear and quiet.
- An item that can't be read, or a pass that's dated more than an hour ahead, is set aside for good,
  and its feed carries on. Such a pass withdraws any earlier one with its time, until it's sent again.
  Items with the same text are listed once. One that comes again is a new gap, unless its feed was
  being read from the start in that update.
- If even a pass's time can't be read, none is withdrawn. The report says INCOMPLETE for a day.
- A clock that's hours slow loses the latest passes. Their heat is still filed once it's no longer
  in the future, but fires take longer to end.
- Extent is all the ground that a fire's cells have ever covered, so 1 km cells can overstate it.
  Village distances are from that ground too, and are rounded down to 100 m before they're compared
  with `alert_km` or `watch_km`, or a gain is worked out.
- In a fire that the 375 m service has seen, a 1 km cell can be live like any other. Only that
  service's passes can end it, and only that service's heat on its ground starts the wait again.
- If live cells tie on both distance and time, the direction is that of the first in the record.
- A village's square is `alert_km` each way, to the meter. A pass was asked about it if the areas
  that the pass still counts for have all of it between them.
- A full view that's dated ahead of the clock counts as being in the last 24 hours.
- A fire's nearest village is the first that `show` lists for it, so there's only one.
- Growth is the new ground in the 24 hours up to a fire's last heat, or since it was last seen before
  that, and is followed from pass to pass. It has no direction if most of it cancels out. A cell
  isn't new ground if it or an older cell has the other's center.
- Growth's distance is that of the longest run. If that run is two or more of the eight compass points
  from the way that most of the growth went, both are given, as in "mostly to the west, but farthest
  to the east". That's unless a run within one point of that way would print as the same length.
- When fires have merged, each one's growth is measured from where it started. But if none was seen
  to run more than half as far as a new one broke out from the rest, that jump is the growth.
- The report is in English.
- The report lists burning and unseen fires first, then quiet ones, ended ones and those no longer
  watched, each by how near it is to a village. Its times are in the district's zone,
  America/Santiago unless the file gives one.
- The report says INCOMPLETE if a service failed, wasn't asked or had no pass in the last 24 hours,
  or sent an unusable item in that time. It also does from when the area is widened until the next
  update. Only a failure changes the exit code.
- The report and `villages` say INCOMPLETE while any heat that's set aside as industrial touches no
  site in today's file, even if it's now outside the area. Levels only change at the next update.
- The report says INCOMPLETE too for a pass whose detections don't match its count, and for detections
  without their pass, unless they're dated over a day ahead. That lasts until the pass is 24 hours
  old, and later ones at least as sharp have between them seen all of the area clear.
- How much of the area was seen is judged at 400 points, so a small cloud can fall between them.
- A call is tried up to three times. A feed gets 5 minutes in an update, and the next carries on.
  If its cursor has expired it's read again from the start, but only once in an update.
- If a feed of passes breaks off, a correction in it withdraws the earlier pass at once, but only
  takes its place when the feed has been read to the end.
- If the URL changes before then, a pass whose versions disagree stays withdrawn until it's sent again.
- A URL counts as read from once an update has tried it, even if every call failed.
- A new provider's pass replaces the old one's with the same time. If they place its heat differently,
  both providers' detections are kept, so the pass no longer matches its count.
- Changing the area reads both services again from the start. The area can't cross the 180° meridian.
- `update` and `name` wait for any other run of either to finish. The record is never pruned, and a
  damaged one is refused and left alone. A record that the first version saved has no checksum until
  it's next saved, so damage from before then is only noticed if it no longer decodes.
