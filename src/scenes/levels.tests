// Each village's level, and what `villages` prints.
import server/scenarios { Peers, checkpoint, read_file_bytes, run_command }
import /src/samples { village_at }
import ./stage {
  Services, blocks, blocks_after_update, cloud_between, everywhere, expect_fire, local, output,
  publish_heat, publish_pass, publish_whole, with_services, write_district,
}

with scenarios
with Peers = Services.new()

fn expect_alto(level: Str, fire: Str, viewed: Int) {
  expect blocks_after_update() == "Alto: {level}\n  F1: {fire}\n  Last full view: {local(viewed)}\n"
}

fn run_toward_alto(times: [Int]) {
  for at, hours in times { publish_heat(hours, [(7000 - 1000 * at, 0)]) }
  for same in times.chunks_by(hours => hours) { publish_pass(same[0], same.size) }
}

type Flaw = cloud_on_a_corner | too_coarse | detection_awaited

const five_villages = [
  village_at("Lejos", -20_000, 0),
  village_at("Borde", 0, 54_000),
  village_at("Bajo", 10_250, 0),
  village_at("Alto", 0, 3250),
  village_at("Cerro", 0, 0),
]

fn burn_at_cerro() -> Text {
  write_district(five_villages)
  publish_whole(-3, [(0, 0)])
  output("update")
}

test "a village is ALERT if a day's gain would bring a fire within alert_km" {
  with_services(() => {
    run_toward_alto([-28, -16, -4])
    expect blocks_after_update() == """
      Alto: ALERT
        F1: ground 4.8 km; live 4.8 km to the east, hot 2027-03-01 02:00; gained 2.0 km
        Last full view: 2027-03-01 02:00

      """
  })
}

test "with no cell a day older, a gain is over the fire's first cells" {
  with_services(() => {
    run_toward_alto([-27, -16, -4])
    expect_alto(
      "ALERT",
      "ground 4.8 km; live 4.8 km to the east, hot {local(-4)}; gained 2.0 km",
      -4,
    )
  })
}

test "ground that a fire had when it was first seen, or a day before, is no gain" {
  with_services(() => {
    (hours, gained) = each(
      ([-14, -14, -2], "; gained 1.0 km"),
      ([-2, -2, -2], ""),
      ([-60, -30, -2], "; gained 1.0 km"),
    )
    run_toward_alto(hours)
    expect_alto("WATCH", "ground 4.8 km; live 4.8 km to the east, hot {local(-2)}{gained}", -2)
  })
}

test "a fire that runs at a village on its first day makes it ALERT" {
  with_services(() => {
    publish_whole(-20, [(20_000, 0)])
    for at, hours in [-14, -8, -2] {
      publish_whole(hours, List.filled_by(14, cell => (19_625 - 375 * (14 * at + cell), 0)))
    }

    fire = "ground 4.0 km; live 4.0 km to the east, hot {local(-2)}; gained 15.8 km"
    expect_alto("ALERT", fire, -2)
  })
}

test "days of cloud leave a village ALERT" {
  with_services(() => {
    run_toward_alto([-100, -88, -76])
    for hours in [-40, -4] { publish_pass(hours, clouds: everywhere) }
    fire = "ground 4.8 km; live 4.8 km to the east, hot {local(-76)}; gained 2.0 km"
    expect_alto("ALERT", fire, -76)
  })
}

test "a village that the front has passed is only WATCH, unless cloud hides the ground by it" {
  with_services(() => {
    is_hidden = each(true, false)
    for at in 0..7 {
      cloud = if is_hidden and at > 0 { cloud_between((-500, -500), (500, 500)) } else { "" }
      publish_whole(-76 + 12 * at, [(1000 + 1000 * at, 0)], cloud)
    }

    if is_hidden {
      expect_alto("ALERT", "ground 0.8 km; live 0.8 km to the east, hot {local(-76)}", -76)
    } else {
      expect_alto("WATCH", "ground 0.8 km; live 4.8 km to the east, hot {local(-28)}", -4)
    }
  })
}

test "a village is ALERT until the 375 m service has ended the fire beside it" {
  with_services(() => {
    publish_whole(-50, [(2000, 0)])
    (service, last, viewed) = each(("fine", -17, -17), ("fine", -16, -16), ("coarse", -10, -50))
    for hours in [-40, last] { publish_pass(hours, provider: service) }
    if last == -16 {
      expect blocks_after_update() == "Alto: CLEAR\n  Last full view: {local(viewed)}\n"
      expect_fire("F1", "F1: ENDED")
    } else {
      expect_alto("ALERT", "ground 1.8 km; live 1.8 km to the east, hot {local(-50)}", viewed)
    }
  })
}

test "a fire that goes on with no live cell leaves a village at WATCH" {
  with_services(() => {
    publish_whole(-100, [(2000, 0), (3000, 0)])
    for (hours, west) in [(-90, 700), (-60, 700), (-50, 4100), (-20, 4100)] {
      publish_pass(hours, clouds: cloud_between((west, -99), (west + 200, 99)))
    }

    expect_alto("WATCH", "ground 1.8 km; live none", -20)
    expect_fire("F1", "F1: NOT SEEN CLEARLY", detections: 2)
  })
}

test "a village with no fire near it is CLEAR for a day after a full view" {
  with_services(() => {
    (hours, level) = each((-3, "CLEAR"), (-25, "NOT SEEN"))
    cloud = if each(true, false) { cloud_between((3100, 0), (5000, 5000)) } else { "" }
    publish_pass(hours, clouds: cloud)
    expect blocks_after_update() == "Alto: {level}\n  Last full view: {local(hours)}\n"
  })
}

test "a village is NOT SEEN if its only pass had no full view" {
  with_services(() => {
    match each(Flaw.all) {
      :cloud_on_a_corner => publish_pass(-3, clouds: cloud_between((2900, 2900), (5000, 5000)))
      :too_coarse => publish_pass(-3, provider: "coarse")
      :detection_awaited => publish_pass(-3, hot_cells: 1)
    }

    expect blocks_after_update() == "Alto: NOT SEEN\n  Last full view: never\n"
  })
}

test "villages go by level and then by distance, and the report names those to warn" {
  with_services(() => {
    plain = burn_at_cerro()
    expect blocks() == """
      Cerro: ALERT
        F1: ground 0.0 km; live 0.0 km, hot 2027-03-01 03:00
        Last full view: 2027-03-01 03:00
      Alto: ALERT
        F1: ground 3.0 km; live 3.0 km to the south, hot 2027-03-01 03:00
        Last full view: 2027-03-01 03:00
      Bajo: WATCH
        F1: ground 10.0 km; live 10.0 km to the west, hot 2027-03-01 03:00
        Last full view: 2027-03-01 03:00
      Borde: NOT SEEN
        Last full view: never
        Careful: some ground near it is outside the watched area
      Lejos: CLEAR
        Last full view: 2027-03-01 03:00

      """

    expect plain.contains("\nALERT: Cerro, Alto.\nWATCH: Bajo.\nNOT SEEN: Borde.\n\nF1: ")
    (in_full, names) = (output(each("show F1", "report --all")), ["Cerro", "Alto", "Bajo"])
    expect names.all(name => plain.contains(" {name}: ") and in_full.contains(" {name}: "))
    for name in ["Lejos", "Borde"] {
      expect in_full.contains(" {name}: ") and not plain.contains(" {name}: ")
    }
  })
}

test "changed distances apply with no update, no call and nothing saved" {
  with_services(() => {
    _ = burn_at_cerro()
    (saved, since) = (read_file_bytes("data/record"), checkpoint())
    write_district(five_villages, more: `"alert_km": 1.5, "watch_km": 5,`)
    expect blocks().lines().filter(line => not line.starts_with("  Last")).join("\n") == """
      Cerro: ALERT
        F1: ground 0.0 km; live 0.0 km, hot 2027-03-01 03:00
      Alto: WATCH
        F1: ground 3.0 km; live 3.0 km to the south, hot 2027-03-01 03:00
      Lejos: CLEAR
      Borde: CLEAR
      Bajo: CLEAR
      """
    expect read_file_bytes("data/record") == saved
      and since.outgoing_calls("GET /passes").is_empty()
  })
}

test "bad distances make every command exit with 2" {
  with_services(() => {
    _ = burn_at_cerro()
    write_district(five_villages, more: each(`"alert_km": 12,`, `"alert_km": 0,`))
    refused = run_command(each("update", "report", "villages", "show F1", "aside"))
    expect refused.exit_code == 2 and refused.stdout == "" and refused.stderr.contains("alert_km")
  })
}
