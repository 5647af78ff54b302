import ./evidence { Status }
import ./logbook { Word }
import ./picture { Picture }
import ./samples {
  clear_pass, cloudy_pass, deliver, heat, hour, moved_district, sample_district, watched_area,
}
import ./satellite { Detection }

test "a record reads back as it was saved" {
  var saved = Record.new()
  deliver(edit saved, 1, [heat(0, 0), heat(0, 2600), heat(0, -20_000)], [cloudy_pass(1)])
  deliver(edit saved, 2, [heat(2, 1300)])
  expect bytes.try_decode<Record>(bytes.encode(saved)) == saved
}

test "a pass that's corrected to cloudy takes back the ending that it gave" {
  var saved = Record.new()
  deliver(edit saved, 50, [heat(0, 0), heat(48, 0)], [clear_pass(12), clear_pass(36)])
  expect saved.book.leads_to == [0, 1]
  deliver(edit saved, 51, [], [cloudy_pass(36)])
  expect saved.book.leads_to == [0, 0] and saved.passes.standing.size == 2
}

test "a cursor is only used for its own service, URL and area" {
  var saved = Record.new()
  cursors: Map<Feed, Text> = Map.of_pairs([(Feed.passes, "p7")])
  area = watched_area()
  url_hash: UrlHash = [1; 32]
  saved.take_in([Delivery { service: :fine, area, cursors, url_hash }], sample_district(), hour(0))
  expect saved.cursors(:fine, url_hash, area) == cursors
  expect saved.cursors(:coarse, url_hash, area).is_empty()
  expect saved.cursors(:fine, [2; 32], area).is_empty()
  expect saved.cursors(:fine, url_hash, Bounds { ..area, north: 0 }).is_empty()
}

test "a pass that saw a fire burning doesn't end it when the clock has been set back" {
  var saved = Record.new()
  deliver(edit saved, 50, [heat(0, 0)], [clear_pass(12), Pass { ..clear_pass(48), hot_cells: 1 }])
  deliver(edit saved, 40, [heat(48, 0)])
  expect Picture(saved, sample_district(), hour(51)).fires[0].status == :burning
}

type Mishap = awaited | unreadable | broken_off | dropped | no_answer

// An update in which something goes wrong with some of the passes at hours 12, 36 and 60.
data Setback { mishap: Mishap, hits: [Bool; 3] }

// The fires at 40 km north are outside this.
fn narrow_district() -> District { moved_district(north: -36.9) }

fn Setback.word_on(self, hours: Int) -> Word? {
  match @mishap {
    :awaited => :readable(Pass { ..clear_pass(hours), hot_cells: 1 })
    :unreadable => :withdrawal(clear_pass(hours).id())
    :broken_off => :readable(cloudy_pass(hours))
    :dropped => :readable(Pass { ..cloudy_pass(hours), area: narrow_district().bounds() })
    :no_answer => none
  }
}

fn statuses(saved: Record) -> List<Status> {
  Picture(saved, sample_district(), hour(110)).fires.map(fire => fire.status)
}

type Lull = Int where 37 <= it <= 80
type Gap = Int where 0 <= it <= 1300

test "missing news never merges a fire that was found ended, and never shows it as ended" (
  setbacks: [Setback; 4],
  heat_comes_in: [Bool; 4],
  later: Lull,
  east: Gap,
) {
  (hours, new_heat) = ([12, 36, 60], heat(later, east, 40_000, :coarse))
  var saved = Record.new(), is_broken = false, doubted = Set<Int>()
  deliver(edit saved, 110, [heat(0, 0, 40_000)], hours.map(each => clear_pass(each)))
  for at, setback in setbacks {
    hit = [0, 1, 2].filter(each => setback.hits[each]).map(each => hours[each])
    station = if setback.mishap == :dropped { narrow_district() } else { sample_district() }

    // A feed that has broken off isn't read to its end until the last update.
    is_broken = is_broken or setback.mishap is :broken_off | :no_answer
    fine = Delivery {
      service: :fine,
      area: station.bounds(),
      cursors: Map(),
      passes: hit.filter_map(each => setback.word_on(each)),
      broken_off: if is_broken { [:passes] } else { [] },
    }

    detections: List<Detection> = if heat_comes_in[at] { [new_heat] } else { [] }
    coarse = Delivery { service: :coarse, area: station.bounds(), cursors: Map(), detections }
    saved.take_in([fine, coarse], station, hour(110))

    if setback.mishap != :no_answer { doubted.extend(hit) }
    expect saved.book.mergers.is_empty() and saved.book.fire_of(new_heat) != 0
    if doubted.size >= 2 { expect statuses(saved)[0] is not :ended(_) }
  }

  deliver(edit saved, 110, [new_heat], hours.map(each => clear_pass(each)))
  expect saved.book.leads_to == [0, 1] and statuses(saved)[0] == :ended(hour(36))
}
