# fires

This program gives a fire station a morning picture of the fires around its district, and says which
villages to warn first. It reads hot spots from two satellite services, one with 375 m cells and one
with 1 km cells. It sets aside known industrial heat, and joins the rest into fires that keep their
names from one day to the next. Cloud or a missing satellite pass never counts as a sign that a fire
has gone out. Read [its limits](#limits) before you rely on it.

## A first report
You can try it without a satellite service, as demo/services.py stands in for both while it runs a
command. Build the program with `stet build`, which writes tmp/main.

The program needs a district file, which gives the area to watch, its villages and any industrial
sites that are always hot. This is demo/district.json:

```json
{
  "name": "Río Claro",
  "time_zone": "America/Santiago",
  "area": { "south": -37.5, "west": -73.5, "north": -36.5, "east": -72.5 },
  "villages": [
    { "name": "Los Maitenes", "lat": -36.955, "lon": -72.93 },
    { "name": "El Peral", "lat": -37.19, "lon": -72.81 },
    { "name": "Quebrada Honda", "lat": -36.82, "lon": -73.11 }
  ],
  "industrial_sites": [{ "name": "Pulp mill", "lat": -37.0, "lon": -73.225, "radius_m": 300 }]
}
```

`update` fetches what's new, saves it and prints the report. Run this from the project's folder:

```console
$ python3 demo/services.py tmp/main --district demo/district.json --data tmp/demo update
Fires around Río Claro, 2027-01-08 22:42 (America/Santiago)
In the last 24 hours, 91% of the area was seen clear of cloud.
ALERT: El Peral, Los Maitenes.

F2: NOT SEEN CLEARLY since its last heat, so treat it as burning
  Heat        3 detections, first 2027-01-06 18:00, last 2027-01-07 06:00
  Since then  4 passes blocked by cloud
  Extent      28 ha, 0.8 km east-west by 0.8 km north-south, around -37.1636, -72.8402
  Growth      to the southeast, by up to 0.5 km after 2027-01-06 18:00
  Villages    El Peral: 3.4 km to the southeast of it

F3: BURNING
  Heat        11 detections, first 2027-01-07 06:00, last 2027-01-08 18:00
  Since then  no pass has been reported
  Extent      181 ha, 2.3 km east-west by 2.3 km north-south, around -36.9916, -72.9894
  Growth      to the northeast, by up to 2.1 km after 2027-01-07 18:00
  Villages    Los Maitenes: 5.0 km to the northeast of it

F1: ENDED, by clear and quiet passes a day apart, as of 2027-01-07 18:00
  Heat      1 detection, first 2027-01-06 06:00, last 2027-01-06 06:00
  Extent    14 ha, 0.4 km east-west by 0.4 km north-south, around -36.8651, -73.1013
  Growth    unknown, as only one pass has seen it
  Villages  Quebrada Honda: 4.8 km to the north of it

Set aside so far: industrial heat at Pulp mill (6).
```

Your dates and times will differ, because the demo's story is dated from the current hour. To run it
again in a later hour, remove tmp/demo first.

Two villages need a warning here. F3 is burning, and is running toward Los Maitenes. F2 has been
under cloud for more than a day, so it has to be treated as burning. F1 has ended, as two passes a
day apart saw its ground cold. If a service's news were known to be missing, a line near the top
would begin with INCOMPLETE.

`villages` gives the same news by village, from what was saved:

```console
$ tmp/main --district demo/district.json --data tmp/demo villages
Fires around Río Claro, 2027-01-08 22:42 (America/Santiago)
In the last 24 hours, 91% of the area was seen clear of cloud.
ALERT: El Peral, Los Maitenes.

El Peral: ALERT
  F2: ground 3.4 km; live 3.4 km to the northwest, hot 2027-01-07 06:00; gained 0.5 km
  Last full view: 2027-01-07 06:00
Los Maitenes: ALERT
  F3: ground 5.0 km; live 5.0 km to the southwest, hot 2027-01-08 18:00; gained 2.1 km
  Last full view: 2027-01-08 18:00
Quebrada Honda: CLEAR
  Last full view: 2027-01-08 18:00
```

## Your own morning report
1. Write a district.json like the one above. Positions are in degrees. You can leave out
   `industrial_sites`, and `time_zone` if it's America/Santiago.
2. Set the environment variables FINE_URL and COARSE_URL to the addresses of the 375 m and the 1 km
   service. Each has to answer [as described below](#what-a-service-has-to-answer).
3. Run `tmp/main update` each morning, in the folder that has district.json. It keeps its record in
   ./data. The options `--district FILE` and `--data FOLDER` choose other places for the two.

Only `update` uses the network.

| Command | What it does |
|-|-|
| `update` | It fetches what's new, saves it and prints the report. |
| `report [--all]` | It prints the report again. `--all` adds the fires that ended over 3 days ago, those that are no longer watched, and every village under each fire. |
| `villages` | It prints each village's level and the fires near it, most pressing first. |
| `show NAME` | It prints a fire and its detections, by any name that the fire has had. |
| `name FIRE NAME` | It saves what the radio calls a fire, as in `name F3 "Santa Ana"`. |
| `aside` | It lists what was set aside, and why. |

`update` exits with 1 if a service couldn't be read to the end, though it still saves what came and
prints the report. Any command exits with 2 for a bad setting, district file or name, with 3 if the
record can't be read or saved, and with 4 if its output can't be written. A pipe that's closed early,
as by `head`, ends it quietly with 141.

## Limits
- **It has only been run against stand-ins for the services.** A real provider needs src/feeds.stet
  adapted to it, or a relay in front of it.
- **A level can be too low.** A village can be CLEAR after a fire moves into an industrial site, as
  heat there is set aside. It can also be CLEAR beside unwatched ground that lies beyond its square,
  and `villages` doesn't warn of that ground. A merger of two fires can lower a level.
- **Growth and gain are no forecast.** They know nothing of wind, slope or fuel, and a fire with no
  gain can still run at a village. A front that jumps over 1 km between passes is several fires with
  no gain, and the growth of a fire that spots ahead is understated.
- **A fire can be false, or stay open too long.** A detection that's dated long ago starts a fire. A
  mill that's listed after its heat was filed stays a fire. The services aren't asked about ground
  that's dropped from the area. So a fire that the new edge cuts in two, or one on dropped ground
  whose pass was corrected, can stay open until the area takes it in again.
- **Some gaps in the news are hidden or misnamed.** If the station's clock is slow, the report blames
  the service. News that a service discarded before it was read leaves no trace. A byte that isn't
  UTF-8 stops its feed at that page until the service mends it, though the report does say so.
- **Radio names can look alike or be invisible,** because a no-break or zero-width space, which
  pasted text may have, makes a different name.
- **A key in a URL is saved if a service echoes it** in a cursor or an unusable item, and `aside`
  lists such an item.
- **Some seasons are slow.** With 100,000 detections, an update takes about 5 s and 120 MB, and
  `villages` takes about 1 s for 25 villages. But these were measured too:
  - While cloud keeps a large fire from ending, every run is slower. With swaths of 100 corners,
    `update` took 21 s, `report` 16 s and `villages` 10 s. With 1,000 corners they took 166 s,
    121 s and 73 s.
  - Once a large fire has ended, widening the area or one late detection slows the next update. It
    took about a minute with swaths of 100 corners and 300 clouds a pass, and 3 to 4 minutes with
    1,000 corners and 20 clouds.
  - A spot that was hot for 3 years took 67 s to read into an empty record, and 6 s after that.

## When a fire has ended
A *pass* is one flight of a satellite over the district, and a *detection* is a cell of ground that
it saw hot. Detections with up to 1 km between them are one fire, until that fire has ended.

| A fire is | When |
|-|-|
| BURNING | It was hot in the last 24 hours |
| NOT SEEN CLEARLY | Its heat is older, and no quiet pass has come since |
| QUIET | Its heat is older, and a quiet pass has come since |
| ENDED | Two quiet passes since its last heat are at least 24 hours apart |
| NO LONGER WATCHED | It's neither BURNING nor ENDED, and has no cell centered in the area |

The plain report only names the fires that are no longer watched, on one line. They don't prevent
"No continuing fires are known". If the area takes one in again, it's judged as usual. A fire that's
partly inside is still watched, and is listed and judged like any other, but no pass from after the
area was narrowed covers all of it.

A *quiet* pass covered the whole fire and 1 km around it, with no cloud in the way, and all of its
detections have arrived. If the 375 m service ever saw the fire, only its passes can be quiet.

Heat *on a fire's ground* is a detection that's centered in one of its cells, even one that's set
aside or in another fire. Its pass isn't quiet, and only the quiet passes after it count. It doesn't
make the fire BURNING. That leaves out heat from after the fire ended, heat that's set aside as
future, and 1 km heat if the 375 m service has seen the fire. Any other heat at an industrial site
or beyond the area's edge still lets a fire end, with a warning, even if the fire has moved there.

Once an update has found a fire ended, later heat there is a new fire. The two only merge if that
ending is undone, by late heat or by a readable correction of swath or cloud for ground that's still
watched. While detections are awaited, a feed has broken off, a correction can't be read or the
ground has been dropped from the area, the ending is only *in doubt*. The fires stay apart, but a
pass in doubt doesn't count toward showing the old one as ENDED.

## Which villages are threatened
The district file may give `alert_km` (3 by default) and `watch_km` (10), with
0 < `alert_km` ≤ `watch_km` ≤ 100. A change to them applies without an update. Distances to cells are
rounded down to 100 m before any use, and "within" includes the limit.

| A village is | When |
|-|-|
| ALERT | A live cell is within `watch_km`, and its distance less its gain is within `alert_km` |
| WATCH | It isn't ALERT, and a cell of a counting fire is within `watch_km` |
| NOT SEEN | It's neither of those, and had no full view in the last 24 hours |
| CLEAR | It's none of those |

A fire *counts* if it's BURNING, NOT SEEN CLEARLY or QUIET. Each of its cells is *live* unless it
would be ENDED as a fire by itself. If the 375 m service has seen any of the fire, only that service
counts for this. A cell's *gain* is how much nearer the village it is than all of its fire's cells
that are at least 24 hours older, or if there are none, than those with the fire's earliest time.
It's 0 if the cell is no nearer. That's ground that the fire was seen to cover, which may have taken
days.

A village's *square* reaches `alert_km` north, south, east and west of it. A 375 m pass has a *full
view* if all of its detections have arrived, and it covered the square without cloud. All of the
square has to be in the area, and in what the pass was asked about.

`villages` prints the report's opening lines, and then a block for each village. They go by level,
then by the nearest live cell of their listed fires, and then as in the file.

Each counting fire within `watch_km` has a line. `ground` is the distance to its nearest cell. `live`
is its nearest live cell, however far, and the direction from the village to it. `gained` is the
largest gain of its live cells within `watch_km`, which needn't be the nearest one's. A block warns
of each industrial site that touches the square, and of a square that isn't all in the area.

The report's opening lines name the villages that are ALERT, WATCH and NOT SEEN. In the plain report,
a fire lists only its nearest village and those within `watch_km`. `show` lists them all. The report
also warns of each village that's outside the area, as no fire beside it can be seen. The edge counts
as inside.

## Calling a fire what the radio calls it
`name F3 "Santa Ana"` gives a fire a radio name. The fire is given by anything that `show` accepts,
and may be in any state. Its name then follows its number in its heading, in `villages` and in the
list of fires that are no longer watched, as in `F3 (Santa Ana): BURNING`. `show "Santa Ana"` finds
it. Capitals don't matter there, but accents do.

Spaces at either end of a name are dropped. What's left has 1 to 40 characters, with no line break
or other control character, and is printed as it was typed. It can't be like a fire's number,
such as F7.

Naming a fire again changes what it's called. **Its earlier names still lead to it, so a name can
never be given to a second fire.** If you named the wrong one, rename it, and give the right one a
variant such as "Santa Ana 2". After a merger, the names of both fires lead to the combined one. It
goes by the name of the lower number, or by the other's if that had none. Its `Includes` line gives
the name that the absorbed fire went by when it merged, as in `F2 (Lomas), merged into F1`.

## What a service has to answer
A service has two feeds, one of passes and one of detections, which are read a page at a time.

    GET /passes?bbox=WEST,SOUTH,EAST,NORTH&after=CURSOR
    GET /detections?bbox=WEST,SOUTH,EAST,NORTH&after=CURSOR

Each returns `{"items": [...], "next": "CURSOR", "more": true}`, in the order that the items were
published. `after` is empty at first. The last page has `"more": false`, and its `next` is where the
next run starts. Status 410 means that a cursor has expired. A page has to be valid JSON, with no
NaN, and at most 16 MiB. Otherwise its feed stops there, and the report says so.

    {"time": "2027-02-20T05:10:00Z", "hot_cells": 1, "swath": OUTLINE, "clouds": [OUTLINE, ...]}
    {"time": "2027-02-20T05:10:00Z", "lat": -37.0012, "lon": -72.9934}

The first is a pass, whose `hot_cells` counts its detections inside the bbox. An outline is a list of
`[lon, lat]` corners, and isn't cut to the bbox. A pass is unusable if an outline has an edge that
crosses the 180° meridian, or spans more than 180° of longitude. The second is a detection, with its
pass's time.

If a service's URL changes at all, the next update reads both of its feeds from the start, and keeps
what the record has. The first update of a record from an earlier version does that too. A URL may
hold your key, as it's never printed, and only its SHA-256 hash is saved. The limits above give the
one exception.

## What's proved, and what's only tested
The proofs are about the working out, and hold for every input on which the program doesn't panic.
They all rely on three things that are only tested:
- The program has to read what the services send, and each command has to pass on the right data,
  such as both services' news, the time, or the fire and name that you typed.
- The geometry has to be right. That's the size of a cell, the 1 km around it, distances and their
  rounding, and whether a swath covers a patch of ground or a cloud touches it.
- The printing has to be right, including the word that's shown for a state or a level.

Given those, each of the following is proved, apart from what it says is only tested.
- **Endings.** A fire is ENDED only after two quiet passes a day apart, with no heat on its ground
  from the first to the second. It's QUIET only after a quiet pass that's later than all such heat.
  Time alone does neither. A fire that hasn't ended is BURNING if it was hot in the last 24 hours.
  Failing that, it's NO LONGER WATCHED just when it has no cell centered in the area.
- **Passes.** Each pass counts once, and a detection counts once toward its own pass's total. No
  heat from a pass that counts is set aside for its date, even if the clock goes back.
- **Corrections.** Once a feed is read to its end, each of its passes counts as it was last sent, or
  not at all if that was unreadable. A feed that breaks off replaces no known pass. But a pass stops
  counting if that feed sent another swath or cloud for it, more heat, or something unreadable.
  Telling which pass an unreadable item is, and noticing that a feed broke off, are only tested. So
  is what a pass still says of dropped ground, and what becomes of a broken feed if its URL changes.
- **Places.** Every detection that's taken in is either in one fire, or set aside with a reason. The
  rules for setting heat aside are only tested, as is keeping such heat, like a mill's, out of fires.
- **Fires keep their numbers.** No command saves a record that drops a detection or a fire's number,
  takes a detection out of its fire, or parts fires that have merged. When two fires merge, both
  numbers lead to one fire, which has the detections of both. A new record is only started if there's
  no file. It's only tested that two updates take turns, and that `show` finds the fire.
- **Radio names.** Once a radio name is in the record, it always leads to its fire, and a fire never
  goes by a name that leads to another. `name` changes nothing in the record but names, and renames
  only one fire. A well-formed name is refused just when another fire has had it, and nothing is
  saved then. It's only tested that `name` saves the new name for the fire that you meant, and that a
  fire still goes by it after an update or a merger. Looking a name up is only tested too, as is
  which names are well formed or count as the same.
- **Joining.** Nearby detections are in one fire, unless every cell of one fire had been seen cold
  twice, a day apart, before the other's detection. For a fire that the last update left ended or in
  doubt, a pass that's remembered as quiet counts too, unless a correction hides the cell on watched
  ground. It's only tested which passes are remembered, that missing news never merges such a fire,
  that heat on its ground keeps a fire open to later heat, and that far heat or heat after an ending
  starts a new fire.
- **Warnings.** The report and `villages` say INCOMPLETE whenever the record shows one of the gaps
  that NOTES.md lists. Noticing a failed call or an unusable item in the first place is only tested,
  as is which ground counts as seen again.
- **Villages.** A village's distance from a fire is that of the nearest cell. Every village gets the
  level that the table above gives, so none is CLEAR without a full view in the last 24 hours.
  They're ranked by level. Turning the file's kilometers into limits and a square is only tested. So
  are the order within a level, which fires a block lists, and their `live` and `gained`.
- **Levels don't fall for lack of news.** No level falls as time passes, or when a pass is withdrawn,
  is all cloud, lacks detections or is corrected to show less. That's provided that the district
  file, the heat and each fire's cells stay the same, and no fire becomes NO LONGER WATCHED. It's
  only tested that such news leaves the heat and the cells the same, unless fires merge.
- **The file.** A record's bytes read back as the same record. Its checksum is checked on every read,
  though one from the first version has none until it's next saved. Writing the file is only tested,
  and so is that the checksum catches each one-bit change and each cut of a small record.

The rest is only tested. These are the main things that the tests check:
- After each update of 6,000 made-up stories, the fires, their states and three villages' levels and
  figures match those of a slow model with its own geometry. The stories have partial cloud, swath
  edges, coarse passes, missing detections, corrections, items that come several updates late, heat
  at a mill, and endings in doubt. In a third of them, fires are named along the way.
- Extent and growth are right, and a distance of growth is true of the direction beside it.
- A fire that makes the same run sooner never gives a lower level.
- The report names every fire that hasn't ended, and warns of each village outside the area.
- Changing a URL skips no detection, and its key isn't in the record or the output unless it's echoed.
- An ended fire is ENDED again after failed calls and changes of area, once its news has been read.
- In simulation, nothing is lost to a failed or late service, a crash, a power cut or two runs at once.
- Records from the four earlier versions still open. Those versions can't read this one's.
- A season of 100,000 detections runs over real sockets, and the example above prints what it shows.

`stet prove --thorough` checks the proofs, and `stet test --thorough --scripts` runs the tests. A
module's tests are beside it in src/, and those that run whole commands are in src/main.tests and
src/scenes/. NOTES.md has the rules that must always hold, and the finer ones that aren't given here.
