# Notes

## Open questions about the spec
- **Which two services?** The spec names none, and gives no API. The program speaks the small JSON
  protocol in README.md, with cells of 375 m and 1 km, as VIIRS and MODIS have. A real provider
  needs src/feeds.stet adapted to it, or a relay in front of it.
- **When has a fire ended?** The spec only says what isn't evidence. Here it takes two quiet passes
  at least 24 hours apart. The station should confirm that figure.
- **How near is "nearby"?** Here it's up to 1 km of ground between two hot cells.
- **Should the report be in Spanish?** It's in English, like the spec.

## Rules that must always hold
1. Cloud, a missing pass, or a pass whose detections are still on their way never ends a fire.
2. Every detection belongs to exactly one fire, or is set aside with a reason. None is lost, and
   none is counted twice.
3. A fire's name always leads to its detections. After a merger, both earlier names lead to the
   combined record.
4. Heat next to a fire that hasn't ended joins that fire, however late it's reported.
5. A service that's down, a crash or a power cut loses nothing, and the report says when its picture
   is incomplete.
6. A fire is never reported as farther from a village than its nearest hot cell is.
