# Reviews

## 2027-01-08, at 3567b40
One bug, of speed. No wrong answer, lost data or panic was found.

Places are meters east and north of -37, -73, and times are hours from now. Unless it says otherwise,
the area is the demo's, the one village is Alto at (0, 0), and a pass is from the 375 m service, covers
everything and has no cloud.

### What was tried
All of it ran on the built program, against stand-ins for the services.
- Names: odd spaces, accents, invisible characters, bad UTF-8, names like options or commands, the
  limit of 40, three fires merging, lost output, and 40 runs of `name` and `update` at once.
- Services: years from 0 to 9999, malformed items among good ones, extra fields, cursors that need
  escaping, and status 410 with six kinds of body.
- The record: cut at every length, zeroed, and reached through good and broken links.
- 642 random stories of 16 updates each, with late heat, corrections, broken feeds and changes of
  area. Every detection was counted once, and every radio name led to its fire. Missing news merged
  no ended fire, and cloud or an unreadable correction ended no fire and lowered no level.
- Seasons of 101,000 detections, with the large fire at the start and with detailed outlines.

### Bug: once a large fire has ended, a wider area or one late detection can take minutes
**Input.** 120 days of passes, 3 hours apart, from each service in turn. In the first 10 days a ring
of heat widens to 18 km, as in test/season.py, and then goes out. Each pass also has one hot cell at
random. Each swath is a circle of 500 km radius, and the clouds have 12 corners and lie within 300 km
each way, clear of the large fire. Run `update`. Then do one of these, and run `update` again:
- Move the area's east edge from -72.5 to -72.45.
- Publish one detection that was held back from the first 375 m pass, away from the large fire.

**Right answer.** Seconds, as it takes to read and file the whole season into an empty record.
README.md gives about 5 s for a season of this size.

**What it did.** It exited with 0, after this long. The morning report waits for it, as does `name`.

| Swath's corners | Clouds in a pass | Whole season, from empty | Wider area | One late detection |
|-|-|-|-|-|
| 4 | 20 | 2 s | 9 s | not tried |
| 100 | 300 | 5 to 10 s | 52 s | 60 s |
| 1,000 | 20 | 7 to 13 s | 207 s | 256 s |

Three or four runs shared four cores. The update after the wider area was quick again.

### For the owner to decide
Each of these was seen, and could hurt a user. All but 4 follow from README.md or NOTES.md.
1. **A village can be CLEAR with heat 1.3 km away.** A site at (2000, 0) has a radius of 1 km. There's
   heat at (3600, 0) at -50, and then at (2900, 0), (2500, 0) and (1500, 0) every 12 hours up to -2.
   F1 is ENDED, the report says "No continuing fires are known", and Alto is CLEAR. Both do warn of
   the site. Should new heat at a site count when a fire has just reached it?
2. **A faster fire can get a lower level.** One hot cell comes straight at Alto, with a pass every 12
   hours, and is at (5000, 0) at -2. At 1.3 km a pass it's one fire, and Alto is ALERT. At 1.5 km a
   pass it's five fires, none with any growth or gain, and Alto is WATCH. Should "nearby" reach
   farther when passes are far apart?
3. **`villages` doesn't say that ground within `watch_km` is unwatched.** The area ends 3.5 km east of
   Alto. There's heat at (3400, 0) at -50, and passes at -38 and -2. The report warns that F1 may go
   on beyond the edge, but `villages` has Alto CLEAR with no warning, as its square is all inside.
4. **A new provider is read from the old one's cursor.** After one pass and one detection, FINE_URL
   was changed to another service, whose cursors are also positions in its feed. Its first pass, with
   heat at (1000, 0), was skipped, with no warning for that service, and Alto was WATCH and not ALERT.
   Should a change of URL read the feeds from the start?
5. **A mill that's listed late stays a fire.** Heat at (2000, 0) at -200 becomes F1, and a site is
   then listed there. While the mill is hot at every pass, F1 is NOT SEEN CLEARLY and Alto is ALERT.
   No command dismisses it. A fire that a narrowed area cuts in two also stays: Alto was ALERT for
   heat at -300, after 24 cloudless passes.
6. **A radio name can lead to an ENDED fire while its ground burns** (question 1 in NOTES.md). F1,
   Santa Ana, has ended, and new heat on the same spot is F2. `name F2 "Santa Ana"` exits with 2, and
   `show "Santa Ana"` prints ENDED, with no word of F2.
7. **A merger hides a radio name** (question 2 in NOTES.md). Once F2, Lomas, merges into F1, Santa
   Ana, "Lomas" is nowhere in the report or `villages`, or even in what `show Lomas` prints.
8. **Two fires can have names that look the same.** With F1 called Santa Ana, F2 may be too, if its
   name has a no-break space inside or a zero-width space at the end, as pasted text can. A name
   that's only a zero-width space is accepted as well.
9. **One bad item can do lasting harm.** A byte that isn't UTF-8, in any item, stops its feed at that
   page, with exit 1, and the page's good heat isn't filed. A correction to cloud whose time can't be
   read leaves a fire ENDED. The report says INCOMPLETE for both, but for the second only for a day.

## 2027-01-08, second review, at b6b51f8
Three bugs: two wrong answers, and one of speed. No panic, or lost detection, was found. The code is
the same as in the review above, and so are the places, times and defaults.

### What was tried
All of it ran on the built program, against stand-ins, and where the first review hadn't looked.
- Growth: long flanks, narrow runs, spot fires, and 300 oval fires with a known heading, seen by both
  services on shifting grids. Of the ovals, 299 had the right direction, and one was a point off.
- The network: keys in URLs, redirects, gzip, HTML, cut, dripping and hanging replies, status 429,
  repeated JSON keys and control characters. Each was read properly, or gave INCOMPLETE.
- Moving the area while a feed fails, with services that honor the bbox.
- The district file: encodings, misspelled keys, tiny and whole-world areas, and the poles.
- 60 updates sent a signal at a random time. The next update always gave the same report.
- Size: 23,000 small fires with 200 villages, a spot that's hot for 3 years, and a large fire under
  cloud. The 3-year spot took 67 s to read from empty, and 6 s after that.

### Bug 1: the report can give a fire's longest run in the opposite direction
**Input.** Alto is at (8000, 0). A pass at -26 has a north-south line of 40 cells, 375 m apart, from
(0, -7500) to (0, 7125). A pass at -2 has the same line 375 m and 750 m to the west, and also a run
of 8 cells toward Alto, from (375, 0) to (3000, 0). Run `update`.

**Right answer.** The fire went 3.0 km east, and 0.75 km west. SPEC.md asks for the direction of
growth, and whichever direction is given, the distance beside it has to be true of that direction.

**What it did.** It printed this, with no warning, which reads as a fire running away from Alto:

    Growth      to the west, by up to 3.0 km after <-26>
    Villages    Alto: 4.8 km to the east of it

No cell is more than 0.75 km west of the old line. For the same record, `villages` says that the fire
`gained 3.0 km` toward Alto, and Alto's level is right. A small fire does it too: a line of 8 cells,
with a run of 4 to the east, gives `to the west, by up to 1.5 km`.

### Bug 2: one failed call while the area is changed can reopen an ended fire for good
**Input.** The services only send and count heat that's in the bbox. A listed mill at (-50000, 0),
west of the area, is hot in every 375 m pass. A pass at -110 has heat at (2000, 0), (3000, 0) and
(4000, 0), and there are passes every 12 hours from -98 to -26. After `update`, F1 is ENDED. Then:
1. Move the area west, to run from -73.6 to -72.96. It takes in the mill, and drops F1's last cell.
2. Add passes at -20, -14 and -8, and run `update`. The 375 m passes come 5 to a page, and the third
   page answers 503, so it exits with 1.
3. Run `update` with nothing failing. Add a pass at -2, and run it again.

**Right answer.** F1 is ENDED and Alto is CLEAR, as they are if step 2 has no 503. Every pass came
again with the same swath and clouds. NOTES.md says that such a pass "still counts for ground that's
no longer watched, so narrowing the area doesn't reopen the fires there", and its rule 5 says that a
service that's down loses nothing.

**What it did.** Both updates in step 3 exited with 0, with nothing INCOMPLETE. They had `WATCH: Alto.`
and `F1: NOT SEEN CLEARLY since its last heat, so treat it as burning`. The last counted `11 passes
not covering it`, though seven of those had seen it quiet. No later pass can cover all of it. A fire
that's wholly on the dropped ground goes from ENDED to NO LONGER WATCHED.

**A second way.** In place of steps 1 and 2, move only the west edge to -73.6, and run `update` while
the 375 m detections answer 503. Then put that edge back, and move the east edge to -72.96. F1 is
reopened in the same way, and isn't if there was no 503. Restoring the first area ended it again.

### Bug 3: while cloud keeps a large fire from ending, every report can take minutes
**Input.** 40 days of passes, 3 hours apart, from each service in turn. In the first 10 days a ring of
heat widens to 18 km, as in test/season.py, with 100,029 detections. Each pass has 20 small clouds at
random, and after day 10 one more, of 3 km radius, over the ring's center. Each swath is a circle of
500 km radius. Run `update`, and then each command below, with nothing new published.

**Right answer.** Seconds. README.md gives about 5 s for an update of this size, and 1 s for `villages`.

**What it did.** It exited with 0, after this long, with little else running.

| Swath's corners | `update` | `report` | `villages` |
|-|-|-|-|
| 4 | 5 s | 4 s | 2 s |
| 100 | 21 s | 16 s | 10 s |
| 1,000 | 166 s | 121 s | 73 s |

With 1,000 corners and 14 days of cloud, `update` took 71 s. Unlike the first review's bug, this needs
no late heat or change of area, comes back at every run, and also slows the commands that only read.

### For the owner to decide
Each of these was seen, and could hurt a user. They're numbered on from the first review's.

10. **A fire's first day has no gain, however fast it runs.** An unbroken run starts at (20000, 0) at
    -20, and comes 5.25 km toward Alto at each of -14, -8 and -2. It's 4.0 km away, having come 15.7 km
    in 18 hours, and Alto is WATCH. The same run spread over three days gives ALERT. Should a young
    fire's gain be measured from its first pass?
11. **A merger can lower a level as the fire comes nearer.** F1 has heat at (9000, 0) at -50, (8000, 0)
    and (7000, 0) at -26, and (6000, 0) and (5000, 0) at -14, so Alto is ALERT. F2 is at (4500, 2000) in
    all three. Heat at (4600, 1000) at -2 joins them, and Alto falls to WATCH. Without F2, it stays ALERT.
12. **A slow clock can leave a village CLEAR beside heat.** After a clear pass at -9, a pass that's 3
    hours ahead of the clock has heat at (1000, 0). Alto isn't warned of, and "No continuing fires are
    known". The report does say INCOMPLETE, but blames the service, and doesn't mention the clock.
13. **Correcting a site does nothing until the next update, and nothing says so.** A site's radius is
    mistyped, so heat at (1000, 0) is set aside. Once the site is taken out of the file, `villages` has
    Alto CLEAR, and its warning of the site is gone too. The next `update` gives ALERT. A widened area
    says INCOMPLETE until then. Should a changed site?
14. **News that a service has discarded leaves no trace.** The last update had passes from -200. Both
    cursors have since expired, and the feeds now only go back to -4. `update` exits with 0, with no
    word of the eight days that are missing. A fire from then that's now under cloud would be unknown.
15. **Growth is understated for a fire that spots ahead.** Heat at (0, 0) at -26 jumps 2 km east at each
    of -20, -14 and -8, and the gaps fill at -2. It has gone 6 km, but grew "by up to 2.0 km".
16. **A first-version record can be damaged unnoticed,** as README.md says. Of the 7,464 one-bit changes
    to src/golden/first.record, 557 gave a different `report --all`, with exit 0. None panicked.
