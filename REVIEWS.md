# Reviews

## 2027-01-08, at 3567b40
One bug, of speed. No wrong answer, lost data or panic was found.

Places are meters east and north of -37, -73, and times are hours from now. Unless it says otherwise,
the area is the demo's, the one village is Alto at (0, 0), and a pass is from the 375 m service, covers
everything and has no cloud.

### What was tried
All of it ran on the built program, against stand-ins for the services.
- Names: odd spaces, accents, invisible characters, bad UTF-8, names like options or commands, the
  limit of 40, three fires merging, lost output, and 40 runs of `name` and `update` at once.
- Services: years from 0 to 9999, malformed items among good ones, extra fields, cursors that need
  escaping, and status 410 with six kinds of body.
- The record: cut at every length, zeroed, and reached through good and broken links.
- 642 random stories of 16 updates each, with late heat, corrections, broken feeds and changes of
  area. Every detection was counted once, and every radio name led to its fire. Missing news merged
  no ended fire, and cloud or an unreadable correction ended no fire and lowered no level.
- Seasons of 101,000 detections, with the large fire at the start and with detailed outlines.

### Bug: once a large fire has ended, a wider area or one late detection can take minutes
**Input.** 120 days of passes, 3 hours apart, from each service in turn. In the first 10 days a ring
of heat widens to 18 km, as in test/season.py, and then goes out. Each pass also has one hot cell at
random. Each swath is a circle of 500 km radius, and the clouds have 12 corners and lie within 300 km
each way, clear of the large fire. Run `update`. Then do one of these, and run `update` again:
- Move the area's east edge from -72.5 to -72.45.
- Publish one detection that was held back from the first 375 m pass, away from the large fire.

**Right answer.** Seconds, as it takes to read and file the whole season into an empty record.
README.md gives about 5 s for a season of this size.

**What it did.** It exited with 0, after this long. The morning report waits for it, as does `name`.

| Swath's corners | Clouds in a pass | Whole season, from empty | Wider area | One late detection |
|-|-|-|-|-|
| 4 | 20 | 2 s | 9 s | not tried |
| 100 | 300 | 5 to 10 s | 52 s | 60 s |
| 1,000 | 20 | 7 to 13 s | 207 s | 256 s |

Three or four runs shared four cores. The update after the wider area was quick again.

### For the owner to decide
Each of these was seen, and could hurt a user. All but 4 follow from README.md or NOTES.md.
1. **A village can be CLEAR with heat 1.3 km away.** A site at (2000, 0) has a radius of 1 km. There's
   heat at (3600, 0) at -50, and then at (2900, 0), (2500, 0) and (1500, 0) every 12 hours up to -2.
   F1 is ENDED, the report says "No continuing fires are known", and Alto is CLEAR. Both do warn of
   the site. Should new heat at a site count when a fire has just reached it?
2. **A faster fire can get a lower level.** One hot cell comes straight at Alto, with a pass every 12
   hours, and is at (5000, 0) at -2. At 1.3 km a pass it's one fire, and Alto is ALERT. At 1.5 km a
   pass it's five fires, none with any growth or gain, and Alto is WATCH. Should "nearby" reach
   farther when passes are far apart?
3. **`villages` doesn't say that ground within `watch_km` is unwatched.** The area ends 3.5 km east of
   Alto. There's heat at (3400, 0) at -50, and passes at -38 and -2. The report warns that F1 may go
   on beyond the edge, but `villages` has Alto CLEAR with no warning, as its square is all inside.
4. **A new provider is read from the old one's cursor.** After one pass and one detection, FINE_URL
   was changed to another service, whose cursors are also positions in its feed. Its first pass, with
   heat at (1000, 0), was skipped, with no warning for that service, and Alto was WATCH and not ALERT.
   Should a change of URL read the feeds from the start?
5. **A mill that's listed late stays a fire.** Heat at (2000, 0) at -200 becomes F1, and a site is
   then listed there. While the mill is hot at every pass, F1 is NOT SEEN CLEARLY and Alto is ALERT.
   No command dismisses it. A fire that a narrowed area cuts in two also stays: Alto was ALERT for
   heat at -300, after 24 cloudless passes.
6. **A radio name can lead to an ENDED fire while its ground burns** (question 1 in NOTES.md). F1,
   Santa Ana, has ended, and new heat on the same spot is F2. `name F2 "Santa Ana"` exits with 2, and
   `show "Santa Ana"` prints ENDED, with no word of F2.
7. **A merger hides a radio name** (question 2 in NOTES.md). Once F2, Lomas, merges into F1, Santa
   Ana, "Lomas" is nowhere in the report or `villages`, or even in what `show Lomas` prints.
8. **Two fires can have names that look the same.** With F1 called Santa Ana, F2 may be too, if its
   name has a no-break space inside or a zero-width space at the end, as pasted text can. A name
   that's only a zero-width space is accepted as well.
9. **One bad item can do lasting harm.** A byte that isn't UTF-8, in any item, stops its feed at that
   page, with exit 1, and the page's good heat isn't filed. A correction to cloud whose time can't be
   read leaves a fire ENDED. The report says INCOMPLETE for both, but for the second only for a day.
