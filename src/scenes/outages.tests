// Services that are down or slow, or that send items which can't be used.
import server/scenarios { Peers, checkpoint, run_command, set_peer, wait }
import /src/feeds { Feed }
import ./stage {
  Services, output, publish_heat, publish_pass, publish_whole, time_at, with_services,
  write_district,
}

with scenarios
with Peers = Services.new()

type Junk = nothing | empty_object | undated_heat

data Morning { junk: Junk, feed: Feed }

test "an update only asks for what's new" {
  with_services(() => {
    publish_heat(-5, List.filled_by(9, at => (400 * at, 0)))
    first = output("update")
    since = checkpoint()
    expect output("update") == first
    expect since.outgoing_calls("GET /detections").size == 2
  })
}

test "with one service down, the other's fires are reported, and the rest come later" {
  with_services(() => {
    publish_heat(-5, [(0, 0)])
    publish_heat(-4, [(9000, 0)], "coarse")
    set_peer("fine", each(:down, :stall, :drop, :status(503), :status(404)))
    partial = run_command("update")
    expect partial.exit_code == 1 and partial.stdout.contains("F1: BURNING")
    warning = "INCOMPLETE: the 375 m service couldn't be read to the end"
    expect partial.stdout.contains(warning) and output("report").contains(warning)

    set_peer("fine", :ok)
    whole = output("update")
    expect whole.contains("F2: BURNING") and not whole.contains(warning)
  })
}

test "villages exits with 0 after an update that failed, and says that it's incomplete" {
  with_services(() => {
    set_peer("fine", :down)
    expect run_command("update").exit_code == 1
    expect output("villages").contains("INCOMPLETE: the 375 m service couldn't be read to the end")
  })
}

test "a call is tried three times, and no more" {
  with_services(() => {
    publish_whole(-3, [(2000, 0)])
    (failures, exit_code) = each((2, 0), (3, 1))
    Peers.set_busy_calls(failures)
    since = checkpoint()
    result = run_command("update")
    expect result.exit_code == exit_code
    expect result.stdout.contains("F1: BURNING") == (exit_code == 0)
    expect since.outgoing_calls("GET /detections").count(call => call.peer == "fine") == 3
  })
}

test "whatever fails, the next update has each detection once" {
  with_services(() => {
    publish_heat(-5, [(0, 0), (400, 0), (800, 0)])
    publish_heat(-4, [(0, 0)], "coarse")
    _ = simulate(() => run_command("update"))
    expect output("update").contains("BURNING\n  Heat        4 detections")
  })
}

test "a backlog too long for one update is finished by the next" {
  with_services(() => {
    publish_heat(-5, List.filled_by(40, at => (400 * at, 0)))
    set_peer("fine", :slow(20s))
    partial = run_command("update")
    expect partial.exit_code == 1 and partial.stdout.contains("more pages than there was time for")
    expect partial.stdout.contains("30 detections")
    expect output("update").contains("40 detections")
  })
}

test "the report is incomplete when the latest pass and its detections are all unreadable" {
  with_services(() => {
    publish_pass(-10)
    warning = "INCOMPLETE: the 375 m service"
    expect not output("update").contains(warning)

    item = each("null", `{"time": "2027-03-01T07:00:00Z"}`, `{"time": "1 March, 07:00"}`)
    for feed in ["passes", "detections"] { Peers.publish("fine", feed, item) }
    expect output("update").contains("{warning} has sent 2 unusable items in the last 24 hours")
    expect output("report").contains(warning)

    // They're old news by the next day, even if they're read again.
    wait(25h)
    publish_pass(20)
    write_district(east: -72.0)
    expect not output("update").contains(warning)
  })
}

test "an unusable item is a gap again when the service sends the same thing another day" {
  with_services(() => {
    Peers.publish("fine", "passes", `{"error": "processing failed"}`)
    _ = output("update")
    wait(48h)
    publish_pass(35)
    Peers.publish("fine", "passes", `{"error": "processing failed"}`)
    expect output("update").contains("INCOMPLETE: the 375 m service has sent 1 unusable item")
  })
}

test "the report has an unusable item on just the mornings when one was published" (
  mornings: [Morning; 4],
) {
  with_services(() => {
    for morning in mornings {
      match morning.junk {
        :nothing => {}
        :empty_object => Peers.publish("fine", morning.feed.name, `{}`)
        :undated_heat => Peers.publish("fine", morning.feed.name, `{"lat": -37, "lon": -73}`)
      }

      expect output("update").contains("has sent 1 unusable item") == (morning.junk != :nothing)
      wait(25h)
    }
  })
}

test "a pass on the far side of the Pacific doesn't end a fire in Chile" {
  with_services(() => {
    publish_heat(-60, [(0, 0)])
    view = `"swath": [[170, -45], [-170, -45], [-170, -30], [170, -30]], "clouds": []`
    for hours in [-40, -10] {
      Peers.publish("fine", "passes", "\{\"time\": \"{time_at(hours)}\", \"hot_cells\": 0, {view}}")
    }

    text = output("update")
    expect text.contains("F1: NOT SEEN CLEARLY") and text.contains(" 0% of the area")
  })
}
