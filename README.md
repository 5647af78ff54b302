# fires

A morning picture of the fires around a district. It pages through two satellite services, one with
375 m cells and one with 1 km cells, sets aside known industrial heat, and joins the rest into fires
that keep their names from run to run. For each fire it prints the observed extent, the direction of
growth and the distance to the villages near it, and it says which villages to warn first.

## Running it
Build it with `stet build`, which writes tmp/main. To try it against made-up services:

    python3 demo/services.py tmp/main --district demo/district.json --data tmp/demo update
    tmp/main --district demo/district.json --data tmp/demo show F3
    tmp/main --district demo/district.json --data tmp/demo villages

The demo's story is dated from the current hour, so remove tmp/demo to see it afresh. For real use,
set FINE_URL and COARSE_URL, and write a district.json like [the demo's](demo/district.json).

If a service's URL changes at all, the next update reads both of its feeds from the start, and keeps
what the record has. The first update of a record from an earlier version does that too. A URL may
hold your key, as it's never printed, and only its SHA-256 hash is saved.

| Command | What it does |
|-|-|
| `update` | Fetches what's new, saves it in ./data and prints the report |
| `report [--all]` | Prints the report without the network. `--all` adds fires that ended over 3 days ago, those no longer watched, and every village under each fire |
| `villages` | Prints each village's level and the fires near it, most pressing first, without the network |
| `show NAME` | Prints a fire and its detections, by any name that it has had |
| `name FIRE NAME` | Saves what the radio calls a fire, without the network |
| `aside` | Lists what was set aside, and why |

| A fire is | When |
|-|-|
| BURNING | It was hot in the last 24 hours |
| NOT SEEN CLEARLY | Its heat is older, and no quiet pass has come since |
| QUIET | Its heat is older, and a quiet pass has come since |
| ENDED | Two quiet passes since its last heat are at least 24 hours apart |
| NO LONGER WATCHED | It's neither BURNING nor ENDED, and has no cell centered in the area |

The plain report only names the fires that are no longer watched, on one line. They don't prevent
"No continuing fires are known". If the area takes one in again, it's judged as usual. A fire that's
partly inside is still watched, and is listed and judged like any other. No pass from after the area
was narrowed covers all of it, so it can stay in the report until the area does again.

A *quiet* pass covered the whole fire and 1 km around it, with no cloud in the way, and all of its
detections have arrived. If the 375 m service ever saw the fire, only its passes can be quiet.

Heat *on a fire's ground* is a detection that's centered in one of its cells, even one that's set
aside or in another fire. Its pass isn't quiet, and only the quiet passes after it count. It doesn't
make the fire BURNING. That leaves out heat from after the fire ended, heat that's set aside as
future, and 1 km heat if the 375 m service has seen the fire. Any other heat at an industrial site
or beyond the area's edge still lets a fire end, with a warning, even if the fire has moved there.

Once an update has found a fire ended, later heat there is a new fire. The two only merge if that
ending is undone, by late heat or by a readable correction of swath or cloud for ground that's still
watched. While detections are awaited, a feed has broken off, a correction can't be read or the
ground has been dropped from the area, the ending is only *in doubt*. The fires stay apart, but a
pass in doubt doesn't count toward showing the old one as ENDED.

The report warns of each village that's outside the area, as no fire beside it can be seen. The edge
counts as inside.

## Calling a fire what the radio calls it
    fires name F3 "Santa Ana"

The fire is given by anything that `show` accepts, and may be in any state. Its name then follows its
number in its heading, in `villages` and in the list of fires that are no longer watched, as in
`F3 (Santa Ana): BURNING`. `show "Santa Ana"` finds it. Capitals don't matter there, but accents do.

Spaces at either end of a name are dropped. What's left has 1 to 40 characters, with no line break
or other control character, and is printed as it was typed. It can't be like a fire's number,
such as F7.

Naming a fire again changes what it's called. **Its earlier names still lead to it, so a name can
never be given to a second fire.** If you named the wrong one, rename it, and give the right one a
variant such as "Santa Ana 2". After a merger, the names of both fires lead to the combined one. It
goes by the name of the lower number, or by the other's if that had none. Its `Includes` line gives
the name that the absorbed fire went by when it merged, as in `F2 (Lomas), merged into F1`.

## Which villages are threatened
The district file may give `alert_km` (3 by default) and `watch_km` (10), with
0 < `alert_km` ≤ `watch_km` ≤ 100. A change to them applies without an update. Distances to cells are
rounded down to 100 m before any use, and "within" includes the limit.

| A village is | When |
|-|-|
| ALERT | A live cell is within `watch_km`, and its distance less its gain is within `alert_km` |
| WATCH | Otherwise, if any cell of a counting fire is within `watch_km` |
| NOT SEEN | Otherwise, if it had no full view in the last 24 hours |
| CLEAR | Otherwise |

A fire *counts* if it's BURNING, NOT SEEN CLEARLY or QUIET. Each of its cells is *live* unless it
would be ENDED as a fire by itself. If the 375 m service has seen any of the fire, only that service
counts for this. A cell's *gain* is how much nearer the village it is than all of its fire's cells
that are at least 24 hours older, or if there are none, than those with the fire's earliest time.
It's 0 if the cell is no nearer.

**Gain is no forecast.** It's ground that the fire was seen to cover, which may have taken days. It
knows nothing of wind, slope or fuel, and a fire with no gain can still run at a village.

A village's *square* reaches `alert_km` north, south, east and west of it. A 375 m pass has a *full
view* if all of its detections have arrived, and it covered the square without cloud. All of the
square has to be in the area, and in what the pass was asked about.

`villages` prints the report's opening lines, and then a block for each village. They go by level,
then by the nearest live cell of their listed fires, and then as in the file.

    Alto: ALERT
      F1: ground 4.8 km; live 4.8 km to the east, hot 2027-01-08 06:10; gained 2.0 km
      Last full view: 2027-01-08 06:10

Each counting fire within `watch_km` has a line. `ground` is the distance to its nearest cell. `live`
is its nearest live cell, however far, and the direction from the village to it. `gained` is the
largest gain of its live cells within `watch_km`, which needn't be the nearest one's. A block warns
of each industrial site that touches the square, and of a square that isn't all in the area.

The report's opening lines name the villages that are ALERT, WATCH and NOT SEEN. In the plain report,
a fire lists only its nearest village and those within `watch_km`. `show` lists them all.

## Exit codes
`update` exits with 1 if a service couldn't be read to the end, though it still saves what came and
prints the report. For any command, 2 is a bad setting, district file or name, 3 a record that can't
be read or saved, and 4 lost output.

## What a service has to answer
    GET /passes?bbox=WEST,SOUTH,EAST,NORTH&after=CURSOR
    GET /detections?bbox=WEST,SOUTH,EAST,NORTH&after=CURSOR

Each returns `{"items": [...], "next": "CURSOR", "more": true}`, in the order that the items were
published. `after` is empty at first. The last page has `"more": false`, and its `next` is where the
next run starts. Status 410 means that a cursor has expired. A page has to be valid JSON, with no
NaN, and at most 16 MiB. Its feed stops there, and the report says so, until it is.

    {"time": "2027-02-20T05:10:00Z", "hot_cells": 1, "swath": OUTLINE, "clouds": [OUTLINE, ...]}
    {"time": "2027-02-20T05:10:00Z", "lat": -37.0012, "lon": -72.9934}

The first is a pass, whose `hot_cells` counts its detections inside the bbox. An outline is a list of
`[lon, lat]` corners, and isn't cut to the bbox. A pass is unusable if an outline has an edge that
crosses the 180° meridian, or spans more than 180° of longitude. The second is a detection, with its
pass's time.

## What's proved, and what's tested
The proofs are about the working out, and hold for every input on which the program doesn't panic.
Three things that they all rely on are only tested:
- Reading what the services send, and that each command passes on the right data, such as both
  services' news, the time, or the fire and name that you typed.
- The geometry: the size of a cell, the 1 km around it, distances and their rounding, and whether a
  swath covers a patch of ground or a cloud touches it.
- The printing, including the word that's shown for a state or a level.

With that, these are proved:
- **Endings.** A fire is ENDED only after two quiet passes a day apart, with no heat on its ground
  from the first to the second. It's QUIET only after a quiet pass that's later than all such heat.
  Time alone does neither. A fire that hasn't ended is BURNING if it was hot in the last 24 hours.
  Failing that, it's NO LONGER WATCHED just when it has no cell centered in the area.
- **Passes.** Each pass counts once, and a detection counts once toward its own pass's total. No
  heat from a pass that counts is set aside for its date, even if the clock goes back.
- **Corrections.** Once a feed is read to its end, each of its passes counts as it was last sent, or
  not at all if that was unreadable. A feed that breaks off replaces no known pass. But a pass stops
  counting if that feed sent another swath or cloud for it, more heat, or something unreadable. Only
  tested: telling which pass an unreadable item is, noticing that a feed broke off, what a pass
  still says of ground that's no longer watched, and what becomes of a broken feed if its URL changes.
- **Places.** Every detection that's taken in is either in one fire, or set aside with a reason.
  Only tested: the rules for setting heat aside, and that such heat, like a mill's, is kept out of
  the fires.
- **Fires keep their numbers.** No command saves a record that drops a detection or a fire's number,
  takes a detection out of its fire, or parts fires that have merged. When two fires merge, both
  numbers lead to one fire, which has the detections of both. A new record is only started if there's
  no file. Only tested: that two updates take turns, and that `show` finds the fire.
- **Radio names.** Once a radio name is in the record, it always leads to its fire, and a fire never
  goes by a name that leads to another. `name` changes nothing in the record but names, and renames
  only one fire. A well-formed name is refused just when another fire has had it, and nothing is
  saved then. Only tested: that `name` saves the new name for the fire that you meant, that a fire
  still goes by it after an update or a merger, which names are well formed or count as the same,
  and looking one up.
- **Joining.** Nearby detections are in one fire, unless every cell of one fire had been seen cold
  twice, a day apart, before the other's detection. For a fire that the last update left ended or in
  doubt, a pass that's remembered as quiet counts too, unless a correction hides the cell on watched
  ground. Only tested: which passes are remembered, that missing news never merges such a fire, that
  heat on its ground keeps a fire open to later heat, and that far heat or heat after an ending
  starts a new fire.
- **Warnings.** The report and `villages` say INCOMPLETE whenever the record shows one of the gaps
  that NOTES.md lists, including heat that's set aside as industrial and touches no site in today's
  file. Only tested: that a failed call or an unusable item is noticed in the first place, and which
  ground counts as seen again.
- **Villages.** A village's distance from a fire is that of the nearest cell. Every village gets the
  level that the table above gives, so none is CLEAR without a full view in the last 24 hours.
  They're ranked by level. Only tested: turning the file's kilometers into limits and a square, the
  order within a level, which fires a block lists, and their `live` and `gained`.
- **Levels don't fall for lack of news.** No level falls as time passes, or when a pass is withdrawn,
  is all cloud, lacks detections or is corrected to show less. That's provided that the district
  file, the heat and each fire's cells stay the same, and no fire becomes NO LONGER WATCHED. Only
  tested: that such news leaves the heat and the cells the same, unless fires merge.
- **The file.** A record's bytes read back as the same record. Its checksum is checked on every read,
  though one from the first version has none until it's next saved. Only tested: writing the file,
  and that the checksum catches each one-bit change and each cut of a small record.

Also only tested:
- The fires, their states and three villages' levels and figures after each update of 6,000 made-up
  stories, against a slow model with its own geometry. They have partial cloud, swath edges, coarse
  passes, missing detections, corrections, items that come several updates late, heat at a mill, and
  endings in doubt. In a third of them, fires are named along the way.
- Extent and growth, and that a distance of growth is true of the direction beside it.
- That a fire which makes the same run sooner never gives a lower level.
- That the report names every fire that hasn't ended, and warns of each village outside the area.
- That changing a URL skips no detection, and that its key isn't in the record or the output.
- That an ended fire is ENDED again after failed calls and changes of area, once its news has been read.
- Services that fail or are late, crashes, power cuts and two runs at once, in simulation.
- Reading records from the four earlier versions, which can't in turn read this version's.
- A season of 100,000 detections over real sockets, for which an update takes about 5 s and 120 MB,
  and `villages` about 1 s for 25 villages.

It has only been run against stand-ins for the services. A real provider needs src/feeds.stet
adapted to it, or a relay in front of it. NOTES.md has the finer rules, and any open question.
