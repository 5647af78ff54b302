// Heat at industrial sites, and changes to the list of them.
import server/scenarios { Peers }
import /src/samples { site_at, village_at }
import ./stage {
  Services, blocks, blocks_after_update, local, output, publish_pass, publish_whole, with_services,
  write_district,
}

with scenarios
with Peers = Services.new()

// The mill is at the origin, and is always hot. Heat at 950 m is both on F1's ground and at the
// mill.
fn burn_into_the_mill(hot_hours: [Int]) -> Text {
  write_district(sites: [site_at("Pulp mill", 0, 0, 800)])
  publish_whole(-48, [(1125, 0)])
  for hours in [-36, -24, -12, -2] {
    if hot_hours.has(hours) {
      publish_whole(hours, [(0, 0), (950, 0)])
    } else {
      publish_whole(hours, [(0, 0)])
    }
  }

  output("update")
}

const site_warning = "INCOMPLETE: heat is set aside for a site that has changed, so run update\n"

fn set_heat_aside_by_alto() {
  write_district(sites: [site_at("Mill", 3500, 0, 3000)])
  publish_whole(-3, [(1000, 0)])
  publish_pass(-3, provider: "coarse")
  expect not output("update").contains("INCOMPLETE")
}

test "a fire doesn't end while heat on its ground is set aside" {
  with_services(() => {
    text = burn_into_the_mill([-36, -24, -12, -2])
    expect text.contains("F1: NOT SEEN CLEARLY") and text.contains("Heat        1 detection,")
    expect text.contains("Since then  4 passes with heat on its ground\n  Extent")
    expect text.contains("industrial heat at Pulp mill (8)") and not text.contains("No continuing")
  })
}

test "other heat at a site lets a fire end, as does heat on its ground after it has ended" {
  with_services(() => {
    text = if each(true, false) { burn_into_the_mill([]) } else { burn_into_the_mill([-2]) }
    expect text.contains("F1: ENDED") and text.contains("as of 2027-02-28 18:00")
    expect text.contains("it's next to Pulp mill")
  })
}

test "only the quiet passes after heat on a fire's ground count" {
  with_services(() => { expect burn_into_the_mill([-24]).contains("F1: QUIET") })
}

test "heat at a site leaves a village CLEAR, with a warning" {
  with_services(() => {
    write_district(sites: [site_at("Mill", 2000, 0)])
    publish_whole(-3, [(2000, 0)])
    expect blocks_after_update() == """
      Alto: CLEAR
        Last full view: 2027-03-01 03:00
        Careful: it's near Mill, where any heat is set aside

      """
  })
}

test "each site that touches a village's square is warned of, and then the area's edge" {
  with_services(() => {
    sites = [
      site_at("Mill", 3200, 51_000),
      site_at("Dump", 3400, 54_000),
      site_at("Kiln", 0, 54_000),
    ]
    write_district([village_at("Borde", 0, 54_000)], sites)
    expect blocks() == """
      Borde: NOT SEEN
        Last full view: never
        Careful: it's near Mill, where any heat is set aside
        Careful: it's near Kiln, where any heat is set aside
        Careful: some ground near it is outside the watched area

      """
  })
}

test "the picture is incomplete from when a mistaken site is corrected until the next update" {
  with_services(() => {
    set_heat_aside_by_alto()
    if each(true, false) {
      write_district()
    } else {
      write_district(sites: [site_at("Mill", 3500, 0, 300)])
    }

    expect output("villages").contains("(America/Santiago)\n{site_warning}In the last")
    expect blocks().starts_with("Alto: CLEAR\n")

    text = output("update")
    expect not text.contains("INCOMPLETE") and text.contains("\nALERT: Alto.\n\nF1: BURNING\n")
  })
}

test "a changed site that still explains its heat leaves the picture complete" {
  with_services(() => {
    set_heat_aside_by_alto()
    if each(true, false) {
      write_district(sites: [site_at("Mill", 3500, 0, 2800)])
    } else {
      write_district(sites: [site_at("Sawmill", 3500, 0, 3000)])
    }

    for command in ["report", "villages", "update"] {
      expect not output(command).contains("INCOMPLETE")
    }

    expect output("aside").contains("industrial heat at ")
  })
}

test "a site that's gone is warned of until the next update, even on ground that was dropped" {
  with_services(() => {
    write_district(sites: [site_at("Mill", 20_000, 0)])
    publish_whole(-3, [(20_000, 0)])
    publish_pass(-3, provider: "coarse")
    _ = output("update")
    write_district(east: -72.9)
    expect output("report").contains(site_warning)

    Peers.clear()
    for provider in ["fine", "coarse"] { publish_pass(-3, provider: provider) }
    text = output("update")
    expect not text.contains("INCOMPLETE") and not text.contains("F1")
    expect output("aside")
      == "{local(-3)}  375 m service  -37.0000, -72.7748  outside the watched area\n"
  })
}
