// Calling a fire what the radio calls it.
import server/scenarios {
  CommandResult, Peers, check_all_or_nothing, check_concurrent, checkpoint, main_host,
  read_file_bytes, run_command, write_file,
}
import /src/samples {
  first_version_record, fourth_version_record, second_version_record, third_version_record,
}
import ./stage {
  Services, blocks, cloud_between, expect_fire, local, output, publish_heat, publish_whole,
  with_services, write_district,
}

with scenarios
with Peers = Services.new()

// F1 is 2 km east of Alto, and F2 is 8 km west of it.
fn start_two_fires() {
  publish_whole(-4, [(2000, 0)])
  publish_whole(-3, [(-8000, 0)])
  _ = output("update")
}

fn name_santa_ana() {
  expect output(`FINE_URL= COARSE_URL= name F1 "Santa Ana"`) == "F1 is now called Santa Ana.\n"
}

test "a name follows its fire's number in the report and in villages" {
  with_services(() => {
    start_two_fires()
    since = checkpoint()
    name_santa_ana()
    expect since.outgoing_calls("GET /passes").is_empty()
    text = output("report")
    expect text.contains("\nF1 (Santa Ana): BURNING\n") and text.contains("\nF2: BURNING\n")
    expect blocks() == """
      Alto: ALERT
        F1 (Santa Ana): ground 1.8 km; live 1.8 km to the east, hot {local(-4)}
        F2: ground 7.8 km; live 7.8 km to the west, hot {local(-3)}
        Last full view: {local(-3)}

      """
  })
}

test "a name stays with a fire as it grows" {
  with_services(() => {
    start_two_fires()
    name_santa_ana()
    publish_whole(-1, [(2500, 0)])
    expect output("update").contains("\nF1 (Santa Ana): BURNING\n  Heat        2 detections")
    expect output(`show "Santa Ana"`).ends_with("""
      {local(-4)}  375 m service  -37.0000, -72.9775
      {local(-1)}  375 m service  -37.0000, -72.9718

      """)
  })
}

test "a fire that has ended can be named" {
  with_services(() => {
    publish_whole(-50, [(2000, 0)])
    for hours in [-40, -16] { publish_whole(hours) }
    _ = output("update")
    name_santa_ana()
    ending = "ENDED, by clear and quiet passes a day apart, as of {local(-16)}"
    expect output("report").contains("\nF1 (Santa Ana): {ending}\n")
  })
}

test "a fire that's no longer watched is listed with its name" {
  with_services(() => {
    publish_whole(-50, [(2000, 0)])
    _ = output("update")
    name_santa_ana()
    write_district(east: -72.99)
    expect output("update").contains("\nNo longer watched: F1 (Santa Ana).\n")
  })
}

test "a village with no full view is still ALERT for a named fire" {
  with_services(() => {
    write_district(more: `"alert_km": 5,`)
    publish_whole(-3, [(4500, 0)], cloud_between((-4900, -100), (-4000, 100)))
    _ = output("update")
    name_santa_ana()
    expect blocks() == """
      Alto: ALERT
        F1 (Santa Ana): ground 4.3 km; live 4.3 km to the east, hot {local(-3)}
        Last full view: never

      """
  })
}

test "after a merger, both radio names lead to the combined record, and either renames it" {
  with_services(() => {
    publish_heat(-15, [(0, 0)])
    publish_heat(-14, [(2600, 0)])
    _ = output("update")
    kept = each("Santa Ana", "Lomas")
    if kept == "Santa Ana" { name_santa_ana() }
    _ = output("name F2 Lomas")
    publish_heat(-13, [(1300, 0)])
    expect output("update").contains("\nF1 ({kept}): BURNING\n")
    expect output("show Lomas") == "F2 is now part of F1.\n\n{output("show F1")}"

    expect output(each("name '{kept}' Vega", "name F2 Vega")) == "F1 is now called Vega.\n"
    expect_fire("Vega", "F1 (Vega): BURNING\n", detections: 3)
    expect output("show '{kept}'").ends_with(output("show F1"))
  })
}

test "Includes gives the radio name that the absorbed fire went by when it merged" {
  with_services(() => {
    if each(true, false) {
      write_file("data/record", fourth_version_record)
    } else {
      publish_whole(-4, [(2000, 0)])
      publish_whole(-3, [(4400, 0)])
      _ = output("update")
      name_santa_ana()
      for name in ["Peumo", "Lomas"] { _ = output("name F2 {name}") }
      publish_whole(-1, [(3200, 0)])
    }

    includes = "BURNING\n  Includes    F2 (Lomas), merged into F1 on {local(0)}\n"
    for command in ["update", "show Lomas"] {
      expect output(command).contains("\nF1 (Santa Ana): {includes}")
    }

    _ = output("name Lomas Vega")
    expect output("show F1").starts_with("F1 (Vega): {includes}")
  })
}

test "Includes lists each merger of a chain, under the name that was handed on" {
  with_services(() => {
    for (hours, east) in [(-6, 2000), (-5, 4400), (-4, 6800)] { publish_whole(hours, [(east, 0)]) }
    _ = output("update")
    _ = output("name F3 Lomas")
    for (hours, east) in [(-3, 5600), (-2, 3200)] {
      publish_whole(hours, [(east, 0)])
      _ = output("update")
    }

    expect output("show Lomas").starts_with("""
      F3 is now part of F1.

      F1 (Lomas): BURNING
        Includes    F3 (Lomas), merged into F2 on {local(0)}
                    F2 (Lomas), merged into F1 on {local(0)}
        Heat        5 detections
      """)
  })
}

test "a name is looked up without regard to capitals, but with its accents" {
  with_services(() => {
    start_two_fires()
    expect output(`name f2 "  El Ñandú "`) == "F2 is now called El Ñandú.\n"
    expect_fire("F2", "F2 (El Ñandú): BURNING\n")
    expect output(each(`show "el ñandú"`, `show "EL ÑANDÚ"`)) == output("show F2")
    expect run_command(`show "El Nandu"`)
      == CommandResult { exit_code: 2, stderr: "fires: no fire is named El Nandu\n" }
  })
}

test "a fire can be renamed by its name, which still leads to it" {
  with_services(() => {
    start_two_fires()
    name_santa_ana()
    expect output(`name "santa ana" "Santa Juana"`) == "F1 is now called Santa Juana.\n"
    expect output("report").contains("\nF1 (Santa Juana): BURNING\n")
    expect output(each(`show "Santa Ana"`, `show "Santa Juana"`)) == output("show F1")
  })
}

test "an unknown fire or a refused name exits with 2, and leaves the record as it was" {
  with_services(() => {
    start_two_fires()
    for name in ["Lomas", "Vega"] { _ = output("name F2 {name}") }
    (saved, refused) = (read_file_bytes("data/record"), "that name can't be used, as")
    cases: [(Text, Text); 8] = [
      ("F9 Lomas", "no fire is named F9"),
      (`F1 "   "`, "{refused} it's empty"),
      ("F1 'a\nb'", "{refused} it has a line break or another control character"),
      ("F1 {"ñ".repeat(41)}", "{refused} it has more than 40 characters"),
      ("F1 F2", "{refused} it could be taken for a fire's number"),
      ("F1 f9", "{refused} it could be taken for a fire's number"),
      ("F1 VEGA", "{refused} it already leads to F2"),
      ("F1 Lomas", "{refused} it already leads to F2"),
    ]
    for (operands, why) in cases {
      expect run_command("name {operands}")
        == CommandResult { exit_code: 2, stderr: "fires: {why}\n" }
      expect read_file_bytes("data/record") == saved
    }

    expect output("name F1 {"ñ".repeat(40)}") == "F1 is now called {"ñ".repeat(40)}.\n"
  })
}

test "a fire can be named in a record from any earlier version" {
  with_services(() => {
    (saved, called) = each(
      (first_version_record, "F1"),
      (second_version_record, "F1"),
      (third_version_record, "F1"),
      (fourth_version_record, "F1 (Santa Ana)"),
    )
    write_file("data/record", saved)
    before = output("report --all")
    expect output(`FINE_URL= COARSE_URL= name F1 "La Vega"`) == "F1 is now called La Vega.\n"
    expect output(`show "La Vega"`) == output("show F1")
    expect output("report --all").replace("F1 (La Vega)", called) == before
  })
}

test "a name isn't lost to an update or another naming at the same time, or given to two fires" {
  with_services(() => {
    start_two_fires()
    publish_whole(-1, [(2500, 0)])
    others: [Str] = ["update", "name F2 Vega", "name F2 Lomas"]
    other = each(others)
    (first, second) = each(("name F1 Lomas", other), (other, "name F1 Lomas"))
    check_concurrent(first, second, reads: ["show Lomas", "show Vega", "show F1"])
  })
}

test "a name that can't be saved exits with 3, and isn't announced" {
  with_services(() => {
    start_two_fires()
    main_host().edit_disk((edit disk) => { disk.free_bytes = 0 })
    refused = run_command("name F1 Lomas")
    expect refused.exit_code == 3 and refused.stdout == ""
    expect_fire("F1", "F1: BURNING")
  })
}

test "a crash while naming leaves the old record or the new one" {
  with_services(() => {
    start_two_fires()
    check_all_or_nothing("name F1 Lomas", reads: ["show Lomas", "show F1", "show F2"])
  })
}
