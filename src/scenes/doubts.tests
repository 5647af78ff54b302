// An ended fire and a later one on its ground, while the ending is in doubt or is undone.
import server/scenarios { Peers, run_command, write_file }
import /src/samples { second_version_record }
import ./stage {
  Services, cloud_between, everywhere, expect_fire, output, publish_heat, publish_pass,
  publish_whole, with_services, write_district,
}

with scenarios
with Peers = Services.new()

// F1 is hot at -200, and has ended at -160.
fn publish_old_fire(north: Int = 0, clouds: Str = "") {
  publish_whole(-200, [(0, north)])
  for hours in [-190, -160] { publish_whole(hours, [], clouds) }
}

fn publish_new_fire(north: Int = 0) { publish_whole(-30, [(0, north)]) }

fn publish_northern_fires() {
  publish_old_fire(40_000, cloud_between((20_000, 40_000), (25_000, 45_000)))
  publish_new_fire(40_000)
}

const old_ending = "F1: ENDED, by clear and quiet passes a day apart, as of 2027-02-22 14:00"

test "heat on an ended fire's ground is a new fire until an awaited detection undoes the ending" {
  with_services(() => {
    publish_old_fire()
    _ = output("update")
    publish_pass(-160, 1)
    publish_new_fire()
    _ = output("update")
    expect_fire("F1", "F1: NOT SEEN CLEARLY")
    expect_fire("F2", "F2: NOT SEEN CLEARLY")

    is_far = each(true, false)
    publish_heat(-160, [(if is_far { 20_000 } else { 375 }, 0)])
    _ = output("update")
    if is_far {
      expect_fire("F1", old_ending)
      expect_fire("F2", "F2: NOT SEEN CLEARLY")
      expect output("show F3").contains("-37.0000, -72.7748")
    } else {
      expect_fire("F2", "F2 is now part of F1.", detections: 3)
    }
  })
}

test "a correction to cloud merges an ended fire with a later one, once its feed has been read" {
  with_services(() => {
    publish_old_fire()
    publish_new_fire()
    _ = output("update")
    publish_pass(-160, clouds: everywhere)
    if each(true, false) {
      for hours in [-20, -10] { publish_pass(hours, clouds: everywhere) }
      Peers.refuse([(6, 404)])
      expect run_command("update").exit_code == 1
      expect_fire("F2", "F2: NOT SEEN CLEARLY")
      Peers.refuse([])
    }

    _ = output("update")
    expect_fire("F2", "F2 is now part of F1.", detections: 2)
  })
}

test "widening the area doesn't merge an ended fire with a later one if the detections fail" {
  with_services(() => {
    if each(true, false) {
      write_file("data/record", second_version_record)
    } else {
      publish_old_fire()
      publish_new_fire()
      _ = output("update")
    }

    expect_fire("F1", old_ending)
    expect_fire("F2", "F2: NOT SEEN CLEARLY")

    write_district(north: -36.0)
    Peers.clear()
    publish_whole(-200, [(0, 0)])
    publish_whole(-190)
    publish_whole(-160, [(0, 80_000)])
    publish_new_fire()
    Peers.break_feeds(["detections"])
    broken = run_command("update")
    expect broken.exit_code == 1 and not broken.stdout.contains("ENDED")
    expect broken.stdout.contains("F1: NOT SEEN") and broken.stdout.contains("F2: NOT SEEN")

    Peers.break_feeds([])
    _ = output("update")
    expect_fire("F1", old_ending)
    expect_fire("F2", "F2: NOT SEEN CLEARLY")
    expect output("show F3").contains("-36.2806, -73.0000")
  })
}

test "narrowing the area doesn't merge an ended fire with a later one on the dropped ground" {
  with_services(() => {
    publish_northern_fires()
    _ = output("update")

    write_district(north: -36.9)
    Peers.clear()
    for hours in [-200, -190, -160, -30, -3] { publish_whole(hours) }
    expect output("update")
      .contains("No continuing fires are known.\n\nNo longer watched: F1, F2.\n")
    expect_fire("F2", "F2: NO LONGER WATCHED, as it's outside the area\n")

    write_district(north: -36.5)
    Peers.clear()
    publish_northern_fires()
    publish_whole(-3)
    _ = output("update")
    expect_fire("F1", old_ending)
    expect_fire("F2", "F2: QUIET")
  })
}
