// The record's file: damage, crashes, two runs at once, and files from earlier versions.
import bytes
import server/scenarios {
  CommandResult, Peers, check_all_or_nothing, check_concurrent, read_file, read_file_bytes,
  run_command, set_peer, write_file,
}
import /src/samples { first_version_record, fourth_version_record, site_at, third_version_record }
import ./stage {
  Services, everywhere, expect_fire, output, publish_heat, publish_pass, publish_unreadable_pass,
  with_services, write_district,
}

with scenarios
with Peers = Services.new()

test "a damaged record is left as it is" {
  with_services(() => {
    write_file("data/record", "damaged")
    stderr = "fires: the record is damaged, or is from a newer version\n"
    expect run_command(each("update", "report", "villages", "name F1 Lomas"))
      == CommandResult { exit_code: 3, stderr }
    expect read_file("data/record") == "damaged"
  })
}

test "a record is refused if a fire has moved in it, though it still decodes" {
  with_services(() => {
    publish_heat(-5, [(0, 0)])
    _ = output("update")
    saved = read_file_bytes("data/record") else panic("an update saves")
    damaged = saved.replace(bytes.encode(-37_000_000), bytes.encode(-37_100_000))
    expect damaged != saved

    write_file("data/record", damaged)
    expect run_command(each("update", "report", "show F1", "aside")).exit_code == 3
    expect read_file_bytes("data/record") == damaged
  })
}

test "a crash leaves the old record or the new one" {
  with_services(() => {
    write_district(sites: [site_at("Pulp mill", -20_000, 0)])
    publish_heat(-5, [(0, 0)])
    _ = output("update")
    publish_heat(-4, [(400, 0), (-20_000, 0)])

    // The report can't be compared here, because it starts with the time.
    check_all_or_nothing("update", reads: ["show F1", "aside"])
  })
}

test "two updates at once act as if one ran after the other" {
  with_services(() => {
    publish_heat(-5, [(0, 0)])
    publish_heat(-4, [(9000, 0)], "coarse")
    check_concurrent("update", each("update", "report"), reads: ["report"])
  })
}

test "a record from the first version is read, and the next update gives it a checksum" {
  with_services(() => {
    write_file("data/record", first_version_record)
    expect output("show F1").contains("1 detection")
    expect output("report").contains("has sent 1 unusable item in the last 24 hours")
    set_peer("fine", :down)
    expect run_command("update").exit_code == 1 and output("show F1").contains("1 detection")
    expect read_file_bytes("data/record") is some(saved) and saved.starts_with("fires 2\n")
  })
}

test "a record from the first version goes by the latest copy of each pass" {
  with_services(() => {
    write_file("data/record", first_version_record)
    shown = output("show F1")
    expect shown.starts_with("F1: QUIET") and shown.contains("1 pass clear and quiet")
    expect shown.contains("1 pass blocked by cloud")

    // Its cursor is past these three.
    publish_pass(-40)
    publish_unreadable_pass(-40)
    publish_pass(-10, clouds: everywhere)
    publish_heat(-60, [(0, 0)])
    expect output("update").contains("F1: NOT SEEN CLEARLY")
  })
}

test "a record from the third version keeps its merger, and its ending in doubt" {
  with_services(() => {
    write_file("data/record", third_version_record)
    if each(true, false) { _ = output("update") }
    expect_fire("F1", "F1: NOT SEEN CLEARLY")
    expect_fire("F3", "F3 is now part of F2.\n\nF2: NOT SEEN CLEARLY", detections: 3)
  })
}

test "a record from the fourth version keeps its radio names" {
  with_services(() => {
    write_file("data/record", fourth_version_record)
    expect_fire("Lomas", "F2 is now part of F1.\n\nF1 (Santa Ana): BURNING", detections: 3)
  })
}
