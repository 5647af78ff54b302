// Moving the area's edges, and what becomes of the fires on ground that's dropped.
import server/scenarios { Peers, run_command, set_peer, wait }
import /src/district { Village }
import /src/feeds { Feed }
import /src/geo { degrees }
import /src/samples { place, site_at, village_at }
import ./stage {
  Services, blocks_after_update, end_a_fire, everywhere, expect_fire, local, output, publish_heat,
  publish_pass, publish_whole, with_services, write_district,
}

with scenarios
with Peers = Services.new()

// Moves the area, and lists the passes up to `last` afresh, with just the heat that's in it. The
// mill is 50 km west, and is always hot.
fn watch_between(west: F64, east: F64, last: Int) {
  write_district(sites: [site_at("Mill", -50_000, 0)], west: west, east: east)
  Peers.clear()
  times = [-110, -98, -86, -74, -62, -50, -38, -26, -20, -14, -8, -2]
  for hours in times.filter(each => each <= last) {
    hot: List<Int> = if hours == -110 { [-50_000, 2000, 3000, 4000] } else { [-50_000] }
    inside = hot.filter(meters => west <= degrees(place(meters, 0).lon) <= east)
    publish_whole(hours, inside.map(meters => (meters, 0)))
  }
}

// `hot_cells` is what the pass at -10 counts in the narrower area.
fn status_after_dropping_the_fire(hot_cells: Int) -> Text {
  write_district(east: -73.1)
  Peers.clear()
  Peers.refuse([])
  publish_pass(-40)
  publish_pass(-10, hot_cells)
  _ = output("update")
  output("show F1")
}

test "widening the area keeps the names, and older passes say nothing of the new ground" {
  with_services(() => {
    publish_heat(-55, [(60_000, 0)])
    publish_heat(-54, [(0, 0)])
    for hours in [-45, -15] { publish_pass(hours) }
    expect output("update").contains("F1: ENDED")

    write_district(east: -72.0)
    set_peer("fine", :down)
    widened = run_command("update").stdout
    expect widened.contains("F1: ENDED") and widened.contains("F2: NOT SEEN CLEARLY")
  })
}

test "a fire on dropped ground is listed in full while it's burning, and then only named" {
  with_services(() => {
    publish_whole(-3, [(0, 40_000)])
    _ = output("update")
    write_district([village_at("Alto", 0, 10_000), village_at("Bajo", 5000, 0)], north: -36.9)
    expect output("report").contains("F1: BURNING\n  Heat")

    wait(24h)
    expect output("report").ends_with("""
      of cloud.
      NOT SEEN: Alto, Bajo.

      No continuing fires are known.

      No longer watched: F1.
      Nothing has been set aside.

      """)
  })
}

test "a village outside the area gets a warning, and one on its edge doesn't" {
  with_services(() => {
    write_district([
      Village { name: "Alto", lat: 37.0, lon: -73.0 },
      Village { name: "Borde", lat: -36.5, lon: -73.0 },
    ])
    text = output(each("report", "update"))
    warning = "Careful: Alto is outside the watched area, so no fire beside it can be seen."
    expect text.contains("clear of cloud.\n{warning}\nNOT SEEN: Alto, Borde.\n\nNo continuing")
  })
}

test "a call that fails while the area's edge moves across an ended fire doesn't keep it open" {
  with_services(() => {
    Peers.set_page_size(5)
    watch_between(-73.5, -72.5, last: -26)
    _ = output("update")
    if each(Feed.all) == :passes {
      watch_between(-73.6, -72.96, last: -8)
      Peers.refuse([(10, 503)])
    } else {
      watch_between(-73.6, -72.5, last: -8)
      Peers.break_feeds(["detections"])
    }

    expect run_command("update").exit_code == 1
    Peers.refuse([])
    Peers.break_feeds([])
    west = each(-73.6, -73.5)
    for last in [-8, -2] {
      watch_between(west, -72.96, last)
      expect blocks_after_update().starts_with("Alto: CLEAR\n")
      expect_fire("F1", "F1: ENDED, by clear and quiet passes a day apart, as of {local(-74)}", 3)
    }
  })
}

test "heat that a broken feed announced is still awaited once its ground has been dropped" {
  with_services(() => {
    end_a_fire()
    publish_pass(-10, hot_cells: 1)
    for hours in [-9, -8] { publish_pass(hours, clouds: everywhere) }
    has_come = each(true, false)
    if has_come { publish_heat(-10, [(-20_000, 0)]) }
    Peers.refuse([(4, 404)])
    expect run_command("update").exit_code == 1

    // The feed may start again, and only get as far as the pass's first count.
    if each(true, false) {
      Peers.refuse([(4, 410), (2, 404)])
      expect run_command("update").exit_code == 1
    }

    expect status_after_dropping_the_fire(if has_come { 1 } else { 0 })
      .starts_with(if has_come { "F1: ENDED" } else { "F1: NO LONGER WATCHED" })
  })
}

test "heat announced before a feed starts again and breaks off is awaited on dropped ground" {
  with_services(() => {
    publish_heat(-60, [(0, 0)])
    for hours in [-40, -10, -39] { publish_pass(hours) }
    expect output("update").contains("F1: ENDED")
    publish_pass(-10, hot_cells: 1)
    for hours in [-9, -8] { publish_pass(hours, clouds: everywhere) }
    Peers.refuse([(5, 410), (2, 404)])
    expect run_command("update").exit_code == 1
    expect status_after_dropping_the_fire(0).starts_with("F1: NO LONGER WATCHED")
  })
}

test "if broken reads disagree on a pass's count, the larger is awaited on dropped ground" {
  with_services(() => {
    Peers.set_page_size(3)
    publish_whole(-60, [(2000, 0)])
    for hours in [-40, -10] { publish_whole(hours) }
    expect output("update").contains("F1: ENDED")

    publish_pass(-10, hot_cells: 1)
    _ = output("update")
    expect_fire("F1", "F1: QUIET")

    // The feed starts again, and only gets as far as that pass's first count.
    Peers.refuse([(4, 410), (3, 404)])
    expect run_command("update").exit_code == 1
    expect_fire("F1", "F1: QUIET")

    write_district(east: -72.99)
    Peers.clear()
    Peers.refuse([])
    for hours in [-60, -40, -10] { publish_whole(hours) }
    _ = output("update")
    expect_fire("F1", "F1: NO LONGER WATCHED")
  })
}
