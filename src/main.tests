// Scenes of the commands' ordinary work. The others are in scenes/, by subject, and
// scenes/stage.tests says how they're all set up.
import server/scenarios {
  CommandResult, Peers, check_all_or_nothing, check_concurrent, checkpoint, main_host,
  read_file_bytes, run_command, wait, write_file,
}
import ./samples {
  district_file, first_version_record, fourth_version_record, second_version_record, site_at,
  third_version_record, village_at,
}
import ./scenes/stage {
  Services, blocks, blocks_after_update, cloud_between, everywhere, expect_fire, local, output,
  publish_heat, publish_pass, publish_whole, with_services, write_district,
}

with scenarios
with Peers = Services.new()

test "a fire keeps its name from heat, through cloud, to its end" {
  with_services(() => {
    publish_heat(-5, [(0, 0), (400, 0)])
    publish_heat(-3, [(900, 0)], "coarse")
    expect output("update").contains("F1: BURNING\n  Heat        3 detections")

    wait(48h)
    for hours in [7, 19, 43] { publish_pass(hours, clouds: everywhere) }
    expect output("update").contains("F1: NOT SEEN CLEARLY")

    wait(48h)
    publish_heat(55, [(1500, 0)])
    for hours in [67, 91] { publish_pass(hours) }
    last = output("update")
    expect last.contains("F1: ENDED") and last.contains("4 detections") and not last.contains("F2")
    expect output("report") == last
  })
}

test "a bad setting or district file exits with 2" {
  with_services(() => {
    expect run_command("FINE_URL=ftp://fine update").exit_code == 2
    expect run_command("--district missing.json report").exit_code == 2
    write_file("district.json", district_file.replace("-36.91007", "-96"))
    refused = run_command("update")
    expect refused.exit_code == 2 and refused.stderr.contains("must be from -90 to 90")
  })
}

test "after a merger, both names lead to the combined record" {
  with_services(() => {
    publish_heat(-15, [(0, 0)])
    publish_heat(-14, [(2600, 0)])
    expect output("update").contains("F2: BURNING")
    publish_heat(-13, [(1300, 0)], "coarse")
    expect not output("update").contains("F2:")

    combined = output("show F1")
    expect combined.contains("3 detections") and combined.contains("F2, merged into F1")
    expect combined.ends_with("2027-02-28 17:00  1 km service   -37.0000, -72.9854\n")
    expect output("show f2") == "F2 is now part of F1.\n\n{combined}"
    expect run_command("show F3")
      == CommandResult { exit_code: 2, stderr: "fires: no fire is named F3\n" }
  })
}

test "everything that's in no fire is listed with its reason, once" {
  with_services(() => {
    write_district(sites: [site_at("Pulp mill", -20_000, 0)])
    expect output("aside") == "Nothing has been set aside.\n"
    publish_heat(-5, [(-20_000, 0), (-20_000, 0)])
    publish_heat(-4, [(60_000, 0)])
    publish_heat(75, [(0, 0)])
    Peers.publish("coarse", "detections", `{"time": "2027-03-01T04:00:00Z", "lat": -37}`)
    expect output("update").contains("No continuing fires are known.")
    expect output("aside") == """
      2027-03-01 01:00  375 m service  -37.0000, -73.2252  industrial heat at Pulp mill
      2027-03-01 02:00  375 m service  -37.0000, -72.3243  outside the watched area
      2027-03-04 09:00  375 m service  -37.0000, -73.0000  dated in the future
      1 km service  unusable detection: "lon": is needed  \{"time": "2027-03-01T04:00:00Z", "lat": -37}

      """

    wait(80h)
    expect output("update").contains("F1: BURNING") and not output("aside").contains("future")
  })
}

// The mill is at the origin, and is always hot. Heat at 950 m is both on F1's ground and at the
// mill.
fn burn_into_the_mill(hot_hours: [Int]) -> Text {
  write_district(sites: [site_at("Pulp mill", 0, 0, 800)])
  publish_whole(-48, [(1125, 0)])
  for hours in [-36, -24, -12, -2] {
    if hot_hours.has(hours) {
      publish_whole(hours, [(0, 0), (950, 0)])
    } else {
      publish_whole(hours, [(0, 0)])
    }
  }

  output("update")
}

test "a fire doesn't end while heat on its ground is set aside" {
  with_services(() => {
    text = burn_into_the_mill([-36, -24, -12, -2])
    expect text.contains("F1: NOT SEEN CLEARLY") and text.contains("Heat        1 detection,")
    expect text.contains("Since then  4 passes with heat on its ground\n  Extent")
    expect text.contains("industrial heat at Pulp mill (8)") and not text.contains("No continuing")
  })
}

test "other heat at a site lets a fire end, as does heat on its ground after it has ended" {
  with_services(() => {
    text = if each(true, false) { burn_into_the_mill([]) } else { burn_into_the_mill([-2]) }
    expect text.contains("F1: ENDED") and text.contains("as of 2027-02-28 18:00")
    expect text.contains("it's next to Pulp mill")
  })
}

test "only the quiet passes after heat on a fire's ground count" {
  with_services(() => { expect burn_into_the_mill([-24]).contains("F1: QUIET") })
}

fn expect_alto(level: Str, fire: Str, viewed: Int) {
  expect blocks_after_update() == "Alto: {level}\n  F1: {fire}\n  Last full view: {local(viewed)}\n"
}

fn run_toward_alto(times: [Int]) {
  for at, hours in times { publish_heat(hours, [(7000 - 1000 * at, 0)]) }
  for same in times.chunks_by(hours => hours) { publish_pass(same[0], same.size) }
}

test "a village is ALERT if a day's gain would bring a fire within alert_km" {
  with_services(() => {
    run_toward_alto([-28, -16, -4])
    expect blocks_after_update() == """
      Alto: ALERT
        F1: ground 4.8 km; live 4.8 km to the east, hot 2027-03-01 02:00; gained 2.0 km
        Last full view: 2027-03-01 02:00

      """
  })
}

test "with no cell a day older, a gain is over the fire's first cells" {
  with_services(() => {
    run_toward_alto([-27, -16, -4])
    expect_alto(
      "ALERT",
      "ground 4.8 km; live 4.8 km to the east, hot {local(-4)}; gained 2.0 km",
      -4,
    )
  })
}

test "ground that a fire had when it was first seen, or a day before, is no gain" {
  with_services(() => {
    (hours, gained) = each(
      ([-14, -14, -2], "; gained 1.0 km"),
      ([-2, -2, -2], ""),
      ([-60, -30, -2], "; gained 1.0 km"),
    )
    run_toward_alto(hours)
    expect_alto("WATCH", "ground 4.8 km; live 4.8 km to the east, hot {local(-2)}{gained}", -2)
  })
}

test "a fire that runs at a village on its first day makes it ALERT" {
  with_services(() => {
    publish_whole(-20, [(20_000, 0)])
    for at, hours in [-14, -8, -2] {
      publish_whole(hours, List.filled_by(14, cell => (19_625 - 375 * (14 * at + cell), 0)))
    }

    fire = "ground 4.0 km; live 4.0 km to the east, hot {local(-2)}; gained 15.8 km"
    expect_alto("ALERT", fire, -2)
  })
}

// Cells 375 m apart, with each step given in cells east and north.
fn line_of(count: Int, from: (Int, Int), step: (Int, Int)) -> List<(Int, Int)> {
  List.filled_by(count, at => (from.0 + 375 * at * step.0, from.1 + 375 * at * step.1))
}

test "growth gives the longest run's own direction, if most of the fire went another way" {
  with_services(() => {
    (run, way) = each(
      (line_of(8, (375, 0), (1, 0)), "mostly to the west, but farthest to the east"),
      (line_of(8, (0, 7500), (0, 1)), "mostly to the west, but farthest to the north"),
      (line_of(6, (-1125, 0), (-1, 0)), "to the west"),
    )
    publish_whole(-26, line_of(40, (0, -7500), (0, 1)))
    publish_whole(-2, [-375, -750].flat_map(east => line_of(40, (east, -7500), (0, 1))) + run)
    expect output("update").contains("  Growth      {way}, by up to 3.0 km after {local(-26)}\n")
  })
}

test "days of cloud leave a village ALERT" {
  with_services(() => {
    run_toward_alto([-100, -88, -76])
    for hours in [-40, -4] { publish_pass(hours, clouds: everywhere) }
    fire = "ground 4.8 km; live 4.8 km to the east, hot {local(-76)}; gained 2.0 km"
    expect_alto("ALERT", fire, -76)
  })
}

test "a village that the front has passed is only WATCH, unless cloud hides the ground by it" {
  with_services(() => {
    is_hidden = each(true, false)
    for at in 0..7 {
      cloud = if is_hidden and at > 0 { cloud_between((-500, -500), (500, 500)) } else { "" }
      publish_whole(-76 + 12 * at, [(1000 + 1000 * at, 0)], cloud)
    }

    if is_hidden {
      expect_alto("ALERT", "ground 0.8 km; live 0.8 km to the east, hot {local(-76)}", -76)
    } else {
      expect_alto("WATCH", "ground 0.8 km; live 4.8 km to the east, hot {local(-28)}", -4)
    }
  })
}

test "a village is ALERT until the 375 m service has ended the fire beside it" {
  with_services(() => {
    publish_whole(-50, [(2000, 0)])
    (service, last, viewed) = each(("fine", -17, -17), ("fine", -16, -16), ("coarse", -10, -50))
    for hours in [-40, last] { publish_pass(hours, provider: service) }
    if last == -16 {
      expect blocks_after_update() == "Alto: CLEAR\n  Last full view: {local(viewed)}\n"
      expect_fire("F1", "F1: ENDED")
    } else {
      expect_alto("ALERT", "ground 1.8 km; live 1.8 km to the east, hot {local(-50)}", viewed)
    }
  })
}

test "a fire that goes on with no live cell leaves a village at WATCH" {
  with_services(() => {
    publish_whole(-100, [(2000, 0), (3000, 0)])
    for (hours, west) in [(-90, 700), (-60, 700), (-50, 4100), (-20, 4100)] {
      publish_pass(hours, clouds: cloud_between((west, -99), (west + 200, 99)))
    }

    expect_alto("WATCH", "ground 1.8 km; live none", -20)
    expect_fire("F1", "F1: NOT SEEN CLEARLY", detections: 2)
  })
}

test "a village with no fire near it is CLEAR for a day after a full view" {
  with_services(() => {
    (hours, level) = each((-3, "CLEAR"), (-25, "NOT SEEN"))
    cloud = if each(true, false) { cloud_between((3100, 0), (5000, 5000)) } else { "" }
    publish_pass(hours, clouds: cloud)
    expect blocks_after_update() == "Alto: {level}\n  Last full view: {local(hours)}\n"
  })
}

type Flaw = cloud_on_a_corner | too_coarse | detection_awaited

test "a village is NOT SEEN if its only pass had no full view" {
  with_services(() => {
    match each(Flaw.all) {
      :cloud_on_a_corner => publish_pass(-3, clouds: cloud_between((2900, 2900), (5000, 5000)))
      :too_coarse => publish_pass(-3, provider: "coarse")
      :detection_awaited => publish_pass(-3, hot_cells: 1)
    }

    expect blocks_after_update() == "Alto: NOT SEEN\n  Last full view: never\n"
  })
}

test "heat at a site leaves a village CLEAR, with a warning" {
  with_services(() => {
    write_district(sites: [site_at("Mill", 2000, 0)])
    publish_whole(-3, [(2000, 0)])
    expect blocks_after_update() == """
      Alto: CLEAR
        Last full view: 2027-03-01 03:00
        Careful: it's near Mill, where any heat is set aside

      """
  })
}

test "each site that touches a village's square is warned of, and then the area's edge" {
  with_services(() => {
    sites = [
      site_at("Mill", 3200, 51_000),
      site_at("Dump", 3400, 54_000),
      site_at("Kiln", 0, 54_000),
    ]
    write_district([village_at("Borde", 0, 54_000)], sites)
    expect blocks() == """
      Borde: NOT SEEN
        Last full view: never
        Careful: it's near Mill, where any heat is set aside
        Careful: it's near Kiln, where any heat is set aside
        Careful: some ground near it is outside the watched area

      """
  })
}

const five_villages = [
  village_at("Lejos", -20_000, 0),
  village_at("Borde", 0, 54_000),
  village_at("Bajo", 10_250, 0),
  village_at("Alto", 0, 3250),
  village_at("Cerro", 0, 0),
]

fn burn_at_cerro() -> Text {
  write_district(five_villages)
  publish_whole(-3, [(0, 0)])
  output("update")
}

test "villages go by level and then by distance, and the report names those to warn" {
  with_services(() => {
    plain = burn_at_cerro()
    expect blocks() == """
      Cerro: ALERT
        F1: ground 0.0 km; live 0.0 km, hot 2027-03-01 03:00
        Last full view: 2027-03-01 03:00
      Alto: ALERT
        F1: ground 3.0 km; live 3.0 km to the south, hot 2027-03-01 03:00
        Last full view: 2027-03-01 03:00
      Bajo: WATCH
        F1: ground 10.0 km; live 10.0 km to the west, hot 2027-03-01 03:00
        Last full view: 2027-03-01 03:00
      Borde: NOT SEEN
        Last full view: never
        Careful: some ground near it is outside the watched area
      Lejos: CLEAR
        Last full view: 2027-03-01 03:00

      """

    expect plain.contains("\nALERT: Cerro, Alto.\nWATCH: Bajo.\nNOT SEEN: Borde.\n\nF1: ")
    (in_full, names) = (output(each("show F1", "report --all")), ["Cerro", "Alto", "Bajo"])
    expect names.all(name => plain.contains(" {name}: ") and in_full.contains(" {name}: "))
    for name in ["Lejos", "Borde"] {
      expect in_full.contains(" {name}: ") and not plain.contains(" {name}: ")
    }
  })
}

test "changed distances apply with no update, no call and nothing saved" {
  with_services(() => {
    _ = burn_at_cerro()
    (saved, since) = (read_file_bytes("data/record"), checkpoint())
    write_district(five_villages, more: `"alert_km": 1.5, "watch_km": 5,`)
    expect blocks().lines().filter(line => not line.starts_with("  Last")).join("\n") == """
      Cerro: ALERT
        F1: ground 0.0 km; live 0.0 km, hot 2027-03-01 03:00
      Alto: WATCH
        F1: ground 3.0 km; live 3.0 km to the south, hot 2027-03-01 03:00
      Lejos: CLEAR
      Borde: CLEAR
      Bajo: CLEAR
      """
    expect read_file_bytes("data/record") == saved
      and since.outgoing_calls("GET /passes").is_empty()
  })
}

test "bad distances make every command exit with 2" {
  with_services(() => {
    _ = burn_at_cerro()
    write_district(five_villages, more: each(`"alert_km": 12,`, `"alert_km": 0,`))
    refused = run_command(each("update", "report", "villages", "show F1", "aside"))
    expect refused.exit_code == 2 and refused.stdout == "" and refused.stderr.contains("alert_km")
  })
}

// F1 is 2 km east of Alto, and F2 is 8 km west of it.
fn start_two_fires() {
  publish_whole(-4, [(2000, 0)])
  publish_whole(-3, [(-8000, 0)])
  _ = output("update")
}

fn name_santa_ana() {
  expect output(`FINE_URL= COARSE_URL= name F1 "Santa Ana"`) == "F1 is now called Santa Ana.\n"
}

test "a name follows its fire's number in the report and in villages" {
  with_services(() => {
    start_two_fires()
    since = checkpoint()
    name_santa_ana()
    expect since.outgoing_calls("GET /passes").is_empty()
    text = output("report")
    expect text.contains("\nF1 (Santa Ana): BURNING\n") and text.contains("\nF2: BURNING\n")
    expect blocks() == """
      Alto: ALERT
        F1 (Santa Ana): ground 1.8 km; live 1.8 km to the east, hot {local(-4)}
        F2: ground 7.8 km; live 7.8 km to the west, hot {local(-3)}
        Last full view: {local(-3)}

      """
  })
}

test "a name stays with a fire as it grows" {
  with_services(() => {
    start_two_fires()
    name_santa_ana()
    publish_whole(-1, [(2500, 0)])
    expect output("update").contains("\nF1 (Santa Ana): BURNING\n  Heat        2 detections")
    expect output(`show "Santa Ana"`).ends_with("""
      {local(-4)}  375 m service  -37.0000, -72.9775
      {local(-1)}  375 m service  -37.0000, -72.9718

      """)
  })
}

test "a fire that has ended can be named" {
  with_services(() => {
    publish_whole(-50, [(2000, 0)])
    for hours in [-40, -16] { publish_whole(hours) }
    _ = output("update")
    name_santa_ana()
    ending = "ENDED, by clear and quiet passes a day apart, as of {local(-16)}"
    expect output("report").contains("\nF1 (Santa Ana): {ending}\n")
  })
}

test "a fire that's no longer watched is listed with its name" {
  with_services(() => {
    publish_whole(-50, [(2000, 0)])
    _ = output("update")
    name_santa_ana()
    write_district(east: -72.99)
    expect output("update").contains("\nNo longer watched: F1 (Santa Ana).\n")
  })
}

test "a village with no full view is still ALERT for a named fire" {
  with_services(() => {
    write_district(more: `"alert_km": 5,`)
    publish_whole(-3, [(4500, 0)], cloud_between((-4900, -100), (-4000, 100)))
    _ = output("update")
    name_santa_ana()
    expect blocks() == """
      Alto: ALERT
        F1 (Santa Ana): ground 4.3 km; live 4.3 km to the east, hot {local(-3)}
        Last full view: never

      """
  })
}

test "after a merger, both radio names lead to the combined record, and either renames it" {
  with_services(() => {
    publish_heat(-15, [(0, 0)])
    publish_heat(-14, [(2600, 0)])
    _ = output("update")
    kept = each("Santa Ana", "Lomas")
    if kept == "Santa Ana" { name_santa_ana() }
    _ = output("name F2 Lomas")
    publish_heat(-13, [(1300, 0)])
    expect output("update").contains("\nF1 ({kept}): BURNING\n")
    expect output("show Lomas") == "F2 is now part of F1.\n\n{output("show F1")}"

    expect output(each("name '{kept}' Vega", "name F2 Vega")) == "F1 is now called Vega.\n"
    expect_fire("Vega", "F1 (Vega): BURNING\n", detections: 3)
    expect output("show '{kept}'").ends_with(output("show F1"))
  })
}

test "Includes gives the radio name that the absorbed fire went by when it merged" {
  with_services(() => {
    if each(true, false) {
      write_file("data/record", fourth_version_record)
    } else {
      publish_whole(-4, [(2000, 0)])
      publish_whole(-3, [(4400, 0)])
      _ = output("update")
      name_santa_ana()
      for name in ["Peumo", "Lomas"] { _ = output("name F2 {name}") }
      publish_whole(-1, [(3200, 0)])
    }

    includes = "BURNING\n  Includes    F2 (Lomas), merged into F1 on {local(0)}\n"
    for command in ["update", "show Lomas"] {
      expect output(command).contains("\nF1 (Santa Ana): {includes}")
    }

    _ = output("name Lomas Vega")
    expect output("show F1").starts_with("F1 (Vega): {includes}")
  })
}

test "a name is looked up without regard to capitals, but with its accents" {
  with_services(() => {
    start_two_fires()
    expect output(`name f2 "  El Ñandú "`) == "F2 is now called El Ñandú.\n"
    expect_fire("F2", "F2 (El Ñandú): BURNING\n")
    expect output(each(`show "el ñandú"`, `show "EL ÑANDÚ"`)) == output("show F2")
    expect run_command(`show "El Nandu"`)
      == CommandResult { exit_code: 2, stderr: "fires: no fire is named El Nandu\n" }
  })
}

test "a fire can be renamed by its name, which still leads to it" {
  with_services(() => {
    start_two_fires()
    name_santa_ana()
    expect output(`name "santa ana" "Santa Juana"`) == "F1 is now called Santa Juana.\n"
    expect output("report").contains("\nF1 (Santa Juana): BURNING\n")
    expect output(each(`show "Santa Ana"`, `show "Santa Juana"`)) == output("show F1")
  })
}

test "an unknown fire or a refused name exits with 2, and leaves the record as it was" {
  with_services(() => {
    start_two_fires()
    for name in ["Lomas", "Vega"] { _ = output("name F2 {name}") }
    (saved, refused) = (read_file_bytes("data/record"), "that name can't be used, as")
    cases: [(Text, Text); 8] = [
      ("F9 Lomas", "no fire is named F9"),
      (`F1 "   "`, "{refused} it's empty"),
      ("F1 'a\nb'", "{refused} it has a line break or another control character"),
      ("F1 {"ñ".repeat(41)}", "{refused} it has more than 40 characters"),
      ("F1 F2", "{refused} it could be taken for a fire's number"),
      ("F1 f9", "{refused} it could be taken for a fire's number"),
      ("F1 VEGA", "{refused} it already leads to F2"),
      ("F1 Lomas", "{refused} it already leads to F2"),
    ]
    for (operands, why) in cases {
      expect run_command("name {operands}")
        == CommandResult { exit_code: 2, stderr: "fires: {why}\n" }
      expect read_file_bytes("data/record") == saved
    }

    expect output("name F1 {"ñ".repeat(40)}") == "F1 is now called {"ñ".repeat(40)}.\n"
  })
}

test "a fire can be named in a record from any earlier version" {
  with_services(() => {
    records = [first_version_record, second_version_record, third_version_record]
    write_file("data/record", records[each(0..3)])
    before = output("report --all")
    name_santa_ana()
    expect output(`show "Santa Ana"`) == output("show F1")
    expect output("report --all").replace("F1 (Santa Ana)", "F1") == before
  })
}

test "a name isn't lost to an update or another naming at the same time, or given to two fires" {
  with_services(() => {
    start_two_fires()
    publish_whole(-1, [(2500, 0)])
    others: [Str] = ["update", "name F2 Vega", "name F2 Lomas"]
    other = each(others)
    (first, second) = each(("name F1 Lomas", other), (other, "name F1 Lomas"))
    check_concurrent(first, second, reads: ["show Lomas", "show Vega", "show F1"])
  })
}

test "a name that can't be saved exits with 3, and isn't announced" {
  with_services(() => {
    start_two_fires()
    main_host().edit_disk((edit disk) => { disk.free_bytes = 0 })
    refused = run_command("name F1 Lomas")
    expect refused.exit_code == 3 and refused.stdout == ""
    expect_fire("F1", "F1: BURNING")
  })
}

test "a crash while naming leaves the old record or the new one" {
  with_services(() => {
    start_two_fires()
    check_all_or_nothing("name F1 Lomas", reads: ["show Lomas", "show F1", "show F2"])
  })
}

const site_warning = "INCOMPLETE: heat is set aside for a site that has changed, so run update\n"

fn set_heat_aside_by_alto() {
  write_district(sites: [site_at("Mill", 3500, 0, 3000)])
  publish_whole(-3, [(1000, 0)])
  publish_pass(-3, provider: "coarse")
  expect not output("update").contains("INCOMPLETE")
}

test "the picture is incomplete from when a mistaken site is corrected until the next update" {
  with_services(() => {
    set_heat_aside_by_alto()
    if each(true, false) {
      write_district()
    } else {
      write_district(sites: [site_at("Mill", 3500, 0, 300)])
    }

    expect output("villages").contains("(America/Santiago)\n{site_warning}In the last")
    expect blocks().starts_with("Alto: CLEAR\n")

    text = output("update")
    expect not text.contains("INCOMPLETE") and text.contains("\nALERT: Alto.\n\nF1: BURNING\n")
  })
}

test "a changed site that still explains its heat leaves the picture complete" {
  with_services(() => {
    set_heat_aside_by_alto()
    if each(true, false) {
      write_district(sites: [site_at("Mill", 3500, 0, 2800)])
    } else {
      write_district(sites: [site_at("Sawmill", 3500, 0, 3000)])
    }

    for command in ["report", "villages", "update"] {
      expect not output(command).contains("INCOMPLETE")
    }

    expect output("aside").contains("industrial heat at ")
  })
}
