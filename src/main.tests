// Scenes of the commands' ordinary work. The others are in scenes/, by subject, and
// scenes/stage.tests says how they're all set up.
import server/scenarios { CommandResult, Peers, run_command, wait, write_file }
import ./samples { district_file, site_at }
import ./scenes/stage {
  Services, everywhere, expect_fire, local, output, publish_heat, publish_pass, publish_whole,
  with_services, write_district,
}

with scenarios
with Peers = Services.new()

// Cells 375 m apart, with each step given in cells east and north.
fn line_of(count: Int, from: (Int, Int), step: (Int, Int)) -> List<(Int, Int)> {
  List.filled_by(count, at => (from.0 + 375 * at * step.0, from.1 + 375 * at * step.1))
}

test "a fire keeps its name from heat, through cloud, to its end" {
  with_services(() => {
    publish_heat(-5, [(0, 0), (400, 0)])
    publish_heat(-3, [(900, 0)], "coarse")
    expect output("update").contains("F1: BURNING\n  Heat        3 detections")

    wait(48h)
    for hours in [7, 19, 43] { publish_pass(hours, clouds: everywhere) }
    expect output("update").contains("F1: NOT SEEN CLEARLY")

    wait(48h)
    publish_heat(55, [(1500, 0)])
    for hours in [67, 91] { publish_pass(hours) }
    last = output("update")
    expect last.contains("F1: ENDED") and last.contains("4 detections") and not last.contains("F2")
    expect output("report") == last
  })
}

test "after a merger, both names lead to the combined record" {
  with_services(() => {
    publish_heat(-15, [(0, 0)])
    publish_heat(-14, [(2600, 0)])
    expect output("update").contains("F2: BURNING")
    publish_heat(-13, [(1300, 0)], "coarse")
    expect not output("update").contains("F2:")

    combined = output("show F1")
    expect combined.contains("3 detections") and combined.contains("F2, merged into F1")
    expect combined.ends_with("2027-02-28 17:00  1 km service   -37.0000, -72.9854\n")
    expect output("show f2") == "F2 is now part of F1.\n\n{combined}"
    expect run_command("show F3")
      == CommandResult { exit_code: 2, stderr: "fires: no fire is named F3\n" }
  })
}

test "growth gives the longest run's own direction, if most of the fire went another way" {
  with_services(() => {
    (run, way) = each(
      (line_of(8, (375, 0), (1, 0)), "mostly to the west, but farthest to the east"),
      (line_of(8, (0, 7500), (0, 1)), "mostly to the west, but farthest to the north"),
      (line_of(6, (-1125, 0), (-1, 0)), "to the west"),
    )
    publish_whole(-26, line_of(40, (0, -7500), (0, 1)))
    publish_whole(-2, [-375, -750].flat_map(east => line_of(40, (east, -7500), (0, 1))) + run)
    expect output("update").contains("  Growth      {way}, by up to 3.0 km after {local(-26)}\n")
  })
}

test "a fire that's hot again on the same ground has no new ground" {
  with_services(() => {
    for hours in [-15, -3] { publish_whole(hours, [(2000, 0)]) }
    expect output("update").contains("  Growth      no new ground seen after {local(-15)}\n")
  })
}

test "times are in the district's zone, even on the night that its clocks go back" {
  with_services(() => {
    for time in ["2026-04-05T02:30:00Z", "2026-04-05T03:30:00Z"] {
      Peers.publish("fine", "detections", "\{\"time\": \"{time}\", \"lat\": -37, \"lon\": -73}")
    }

    _ = output("update")
    (zone, last) =
      each(("America/Punta_Arenas", "2026-04-05 00:30"), ("America/Santiago", "2026-04-04 23:30"))
    write_district(more: "\"time_zone\": \"{zone}\",")
    expect output("show F1").contains("first 2026-04-04 23:30, last {last}\n")
  })
}

test "everything that's in no fire is listed with its reason, once" {
  with_services(() => {
    write_district(sites: [site_at("Pulp mill", -20_000, 0)])
    expect output("aside") == "Nothing has been set aside.\n"
    publish_heat(-5, [(-20_000, 0), (-20_000, 0)])
    publish_heat(-4, [(60_000, 0)])
    publish_heat(75, [(0, 0)])
    Peers.publish("coarse", "detections", `{"time": "2027-03-01T04:00:00Z", "lat": -37}`)
    expect output("update").contains("No continuing fires are known.")
    expect output("aside") == """
      2027-03-01 01:00  375 m service  -37.0000, -73.2252  industrial heat at Pulp mill
      2027-03-01 02:00  375 m service  -37.0000, -72.3243  outside the watched area
      2027-03-04 09:00  375 m service  -37.0000, -73.0000  dated in the future
      1 km service  unusable detection: "lon": is needed  \{"time": "2027-03-01T04:00:00Z", "lat": -37}

      """

    wait(80h)
    expect output("update").contains("F1: BURNING") and not output("aside").contains("future")
  })
}

test "a bad setting or district file exits with 2" {
  with_services(() => {
    expect run_command("FINE_URL=ftp://fine update").exit_code == 2
    expect run_command("--district missing.json report").exit_code == 2
    write_file("district.json", district_file.replace("-36.91007", "-96"))
    refused = run_command("update")
    expect refused.exit_code == 2 and refused.stderr.contains("must be from -90 to 90")
  })
}

test "an update whose output is lost exits with 4, and has saved what came" {
  with_services(() => {
    publish_whole(-3, [(2000, 0)])
    Stdout.flush.answer_next(:failed(:full))
    lost = run_command("update")
    expect lost.exit_code == 4 and lost.stderr.contains("the output is incomplete")
    expect_fire("F1", "F1: BURNING")
    expect output("show F1").ends_with("{local(-3)}  375 m service  -37.0000, -72.9775\n")
  })
}
