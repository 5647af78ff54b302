// Passes that are sent again, and feeds of passes that break off.
import server/scenarios { Peers, run_command }
import ./stage {
  Services, end_a_fire, everywhere, output, publish_heat, publish_pass, publish_unreadable_pass,
  time_at, with_services, write_district,
}

with scenarios
with Peers = Services.new()

test "a clear pass doesn't end a fire while its detections are on their way" {
  with_services(() => {
    publish_heat(-45, [(0, 0)])
    publish_pass(-35)
    publish_pass(-5, hot_cells: 1)
    expect output("update").contains("F1: QUIET")
    publish_heat(-5, [(300, 0)])
    expect output("update").contains("F1: BURNING")
  })
}

test "a correction that can't be read withdraws its pass, until one comes that can" {
  with_services(() => {
    end_a_fire()
    if each(true, false) { write_district(east: -72.0) }
    publish_unreadable_pass(-10)
    expect output("update").contains("F1: QUIET")

    publish_unreadable_pass(-10)
    publish_pass(-10)
    expect output("update").contains("F1: ENDED")

    // The record already has this very item among those that it couldn't use.
    publish_pass(-10)
    publish_unreadable_pass(-10)
    expect output("update").contains("F1: QUIET")
  })
}

test "an unreadable item withdraws no pass but its own" {
  with_services(() => {
    end_a_fire()
    publish_unreadable_pass(-9)
    Peers.publish("coarse", "passes", "\{\"time\": \"{time_at(-10)}\"}")
    expect output("update").contains("F1: ENDED")
  })
}

test "a pass that's corrected after a change of area replaces the one that ended a fire" {
  with_services(() => {
    end_a_fire()
    (edge, headline) = each((-72.0, "QUIET"), (-72.8, "QUIET"), (-73.1, "NO LONGER WATCHED"))
    write_district(east: edge)
    expect output("update").contains("F1: ENDED")

    if each(true, false) { publish_pass(-10, clouds: everywhere) } else { publish_pass(-10, 1) }
    _ = output("update")
    text = output("report --all")
    expect text.contains("F1: {headline}") and text.contains("1 pass clear and quiet")
  })
}

test "a pass counts once, however often the area changes" {
  with_services(() => {
    publish_heat(-60, [(0, 0)])
    publish_pass(-10, clouds: everywhere)
    for edge in [-72.5, -72.0, -72.8, -72.5] {
      write_district(east: edge)
      expect output("update").contains("Since then  1 pass blocked by cloud\n  Extent")
    }
  })
}

test "a feed that's read again and breaks off doesn't bring back a pass that was corrected" {
  with_services(() => {
    end_a_fire()
    if each(true, false) {
      publish_pass(-10, clouds: everywhere)
    } else {
      publish_unreadable_pass(-10)
    }

    expect output("update").contains("F1: QUIET")

    // The feed starts again for a new area or an expired cursor, and stops before the correction.
    if each(true, false) { write_district(east: -72.0) }
    Peers.refuse([(3, 410), (2, 404)])
    broken = run_command("update")
    expect broken.exit_code == 1 and broken.stdout.contains("F1: QUIET")

    Peers.refuse([])
    expect output("update").contains("F1: QUIET")
  })
}

test "a feed that breaks off can reopen a fire at once, but ends it only when the rest is read" {
  with_services(() => {
    end_a_fire()
    publish_pass(-10, clouds: everywhere)
    publish_pass(-9, clouds: everywhere)
    publish_pass(-10)
    publish_pass(-8, clouds: everywhere)
    publish_pass(-7, clouds: everywhere)
    for cursor in [4, 6] {
      Peers.refuse([(cursor, 404)])
      expect run_command("update").stdout.contains("F1: QUIET")
    }

    Peers.refuse([])
    expect output("update").contains("F1: ENDED")
  })
}

test "a feed that only repeats itself before it breaks off reopens nothing" {
  with_services(() => {
    end_a_fire()
    publish_pass(-9, clouds: everywhere)
    write_district(east: -72.0)
    Peers.refuse([(2, 404)])
    expect run_command("update").stdout.contains("F1: ENDED")
  })
}

test "whatever fails while a new area is read, a corrected pass doesn't come back" {
  with_services(() => {
    end_a_fire()
    publish_pass(-10, clouds: everywhere)
    _ = output("update")
    write_district(east: -72.0)
    _ = simulate(() => run_command("update"))
    expect output("report").contains("F1: QUIET") and output("update").contains("F1: QUIET")
  })
}
