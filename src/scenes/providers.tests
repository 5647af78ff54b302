// Changing a service's URL, and keeping its key out of the record and the output.
import server/scenarios {
  CommandResult, OutgoingCall, Peers, checkpoint, peer_address, read_file_bytes, run_command,
  set_peer, write_file,
}
import /src/feeds { Feed }
import /src/samples { fourth_version_record }
import /src/satellite { Service }
import ./stage {
  Services, end_a_fire, everywhere, expect_fire, local, output, publish_heat, publish_pass,
  publish_unreadable_pass, publish_whole, with_services,
}

with scenarios
with Peers = Services.new()

const api_key = "k3y-0f-the-stat1on"

// Runs an update with this FINE_URL, and checks that it gives nothing away.
fn update_from(url: Str) -> CommandResult {
  result = run_command("FINE_URL='{url}' update")
  saved = read_file_bytes("data/record") else panic("an update has saved it")
  written = concat([result.stdout, result.stderr, saved])
  expect not written.contains(api_key) and not written.contains("127.0.0.1")
  result
}

fn cursors_sent(calls: [OutgoingCall], peer: Str) -> List<Text> {
  calls.filter(call => call.peer == peer).map(call => {
    (_, some(rest)) = call.text.cut_text("after=") else panic("every call has a cursor")
    copy rest.cut(' ').0
  })
}

// Each one's URL differs from another's in just one part. `id` is its name in Services.
table Provider | host: Str | rest: Str     | id: Str {
  plain        | "one"     | ""            | "one"
  other_host   | "two"     | ""            | "two"
  with_path    | "one"     | "/v2"         | "onev2"
  with_query   | "one"     | "?region=sur" | "onesur"
  in_capitals  | "one"     | "?region=SUR" | "oneSUR"
}

data Switch { provider: Provider, broken: Feed? }

test "another provider is read from its start, and then from its own cursors" {
  with_services(() => {
    publish_whole(-9, [(8000, 0)])
    _ = output("update")

    (second, since_first) = ("{peer_address("second")}?key={api_key}", checkpoint())
    publish_pass(-4, hot_cells: 1, provider: "second")
    publish_pass(-2, provider: "second")
    publish_heat(-4, [(1000, 0)], "second")
    if each(false, true) {
      set_peer("second", :status(503))
      expect update_from(second).exit_code == 1
      set_peer("second", :ok)
    }

    if each(false, true) { expect update_from("").exit_code == 2 }
    expect update_from(second).stdout.contains("\nALERT: Alto.\n")
    expect_fire("F1", "F1: BURNING")
    expect_fire("F2", "F2: BURNING")

    since_second = checkpoint()
    expect update_from("").exit_code == 2 and update_from(second).exit_code == 0
    expect cursors_sent(since_second.outgoing_calls("GET"), "second") == ["2", "1"]
    expect Set.of(cursors_sent(since_first.outgoing_calls("GET"), "coarse")).keys() == ["0"]
  })
}

test "however a URL changes, each detection comes once, and only a change starts the feeds again" (
  service: Service,
  switches: [Switch; 4],
) {
  with_services(() => {
    // A detection is given by its time and its place.
    var published = Map<Provider, List<(Int, (Int, Int))>>(), expected = Set<(Int, (Int, Int))>()
    for at, switch in switches {
      hours = -25 + at

      // Every provider has a new pass, with one detection of its own and one that they all have.
      for provider in Provider.all {
        spots = [-1, Int(provider)].map(column => (100 * column, 0))
        publish_pass(hours, spots.size, provider: provider.id)
        publish_heat(hours, spots, provider.id)
        published.get_or_insert(provider, []).append(spots.map(spot => (hours, spot)))
      }

      (provider, since) = (switch.provider, checkpoint())
      url = "{peer_address(provider.host)}{provider.rest}"
      Peers.break_feeds(if switch.broken is some(feed) { [feed.name] } else { [] })
      _ = run_command("{service.name.upper_ascii()}_URL='{url}' update")
      if switch.broken != :detections { expected.extend(published[provider]) }
      if not expected.is_empty() { expect_fire("F1", "F1: ", expected.size) }

      if at > 0 and switches[at - 1].broken is none and switch.broken is none {
        starts = cursors_sent(since.outgoing_calls("GET"), provider.host).count(each => each == "")
        expect starts == if provider == switches[at - 1].provider { 0 } else { 2 }
      }
    }
  })
}

test "a URL has changed even if only its scheme is spelled differently" {
  with_services(() => {
    _ = output("update")
    since = checkpoint()
    expect update_from(peer_address("fine").replace("http", "HTTP")).exit_code == 0
    expect cursors_sent(since.outgoing_calls("GET"), "fine") == ["", ""]
  })
}

test "a record from an earlier version has its feeds read from the start once" {
  with_services(() => {
    write_file("data/record", fourth_version_record)
    for (hours, east) in [(-4, 2000), (-3, 4400), (-1, 3200)] { publish_whole(hours, [(east, 0)]) }

    for starts in [2, 0] {
      since = checkpoint()
      _ = output("update")
      expect_fire("F1", "F1 (Santa Ana): BURNING", detections: 3)
      for peer in ["fine", "coarse"] {
        expect cursors_sent(since.outgoing_calls("GET"), peer).count(each => each == "") == starts
      }
    }
  })
}

test "another provider doesn't bring back a pass that the first had corrected" {
  with_services(() => {
    end_a_fire()
    each(publish_pass(-10, clouds: everywhere), publish_pass(-10, 1), publish_unreadable_pass(-10))
    expect output("update").contains("F1: QUIET")

    // The first provider's feed starts again, and stops before the correction.
    Peers.refuse([(3, 410), (2, 404)])
    expect run_command("update").exit_code == 1
    expect update_from(peer_address("second")).stdout.contains("F1: QUIET")
  })
}

test "if another provider places a pass's heat differently, both are kept, with a warning" {
  with_services(() => {
    publish_whole(-3, [(2000, 0)])
    _ = output("update")
    publish_pass(-3, hot_cells: 1, provider: "second")
    publish_heat(-3, [(2100, 0)], "second")
    result = update_from(peer_address("second"))
    warning = "the 375 m service has sent 2 of the 1 detections from its pass of {local(-3)}"
    expect result.exit_code == 0 and result.stdout.contains("INCOMPLETE: {warning}\n")
    expect_fire("F1", "F1: BURNING", detections: 2)
  })
}

test "no failure gives a URL's key away" {
  with_services(() => {
    url = "{peer_address("second")}/{api_key}?key={api_key}"
    set_peer("second", each(:down, :stall, :drop, :status(302), :status(403)))
    expect update_from(url).exit_code == 1 and update_from("{url}#part").exit_code == 2
  })
}
