import ./samples { clear_pass, heat, hour, sample_district }
import ./satellite { Service }

fn Ledger.update(edit self, arrived: [Detection], passes: [Pass] = []) {
  _ = file(edit self, arrived, passes, History {}, Map(), sample_district(), hour(100))
}

fn Ledger.fire_sizes(self) -> List<Int> { @detections_by_fire().map(cells => cells.size) }

test "fires are numbered by age, and keep their numbers when older heat turns up" {
  var book = Ledger.new()
  book.update([heat(20, 9000), heat(10, 0)])
  book.update([heat(5, 9400), heat(1, -9000), heat(30, 400)])
  expect book.detections_by_fire()
    == [[heat(10, 0), heat(30, 400)], [heat(20, 9000), heat(5, 9400)], [heat(1, -9000)]]
  expect book.mergers.is_empty()
}

test "heat that bridges three fires merges them" {
  var book = Ledger.new()
  book.update([heat(0, 0, 9000), heat(1, -1300, 1300), heat(2, 1300, 1300), heat(3, 0, -1300)])
  expect book.leads_to == [0, 1, 2, 3]
  book.update([heat(12, 0)])
  expect book.leads_to == [0, 1, 1, 1] and book.fire_sizes() == [1, 4, 0, 0]
}

test "a late detection merges a fire that seemed to have ended with the one that followed it" {
  passes = [clear_pass(12), clear_pass(36)]
  var book = Ledger.new()
  book.update([heat(0, 0), heat(48, 0)], passes)
  expect book.leads_to == [0, 1]
  book.update([heat(20, 0, 0, :coarse)], passes)
  expect book.leads_to == [0, 0] and book.fire_sizes() == [3, 0]
}

test "industrial heat neither starts a fire nor bridges two" {
  var book = Ledger.new()
  book.update([heat(0, -21_200), heat(0, -20_000), heat(0, -18_800)])
  expect book.fire_sizes() == [1, 1]
  expect book.places.get(heat(0, -20_000)) == :aside(:industrial("Pulp mill"))
}

test "heat comes back when its site is taken off the list, and then stays in its fire" {
  var book = Ledger.new()
  book.update([heat(0, -20_000)])
  station = District { ..sample_district(), industrial_sites: [] }
  _ = file(edit book, [], [], History {}, Map(), station, hour(100))
  expect book.fire_sizes() == [1]
  book.update([heat(0, -20_000)])
  expect book.places.get(heat(0, -20_000)) == :fire(0)
}

type Day = Int where 0 <= it <= 5
type Step = Int where -4 <= it <= 4
data Spot { day: Day, east: Step, service: Service }

// The spots are around the mill, and day 5 is in the future.
fn Spot.detection(self) -> Detection { heat(24 * @day, 800 * @east - 19_000, 0, @service) }

test "with no passes, it makes no difference how detections are split between updates" (
  updates: List<List<Spot>>,
) {
  var gradual = Ledger.new(), at_once = Ledger.new(), all = List<Detection>()
  for spots in updates {
    gradual.update(spots.map(spot => spot.detection()))
    all.append(spots.map(spot => spot.detection()))
  }

  at_once.update(all)
  distinct = Set.of(all)
  aside = gradual.places.count((_, place) => place is :aside(_))
  expect gradual.fire_sizes().sum() + aside == distinct.size
  for a in distinct {
    for b in distinct {
      expect (gradual.fire_of(a) == gradual.fire_of(b))
        == (at_once.fire_of(a) == at_once.fire_of(b))
    }
  }
}

test "filing the same detections again changes nothing" (spots: List<Spot>, clear_days: Set<Day>) {
  detections = spots.map(spot => spot.detection())
  passes = clear_days.map(day => clear_pass(24 * day + 1))
  var book = Ledger.new()
  book.update(detections, passes)
  before = copy book
  book.update(detections, passes)
  expect book.places == before.places and book.leads_to == before.leads_to
}

test "late heat beside a burning fire joins it, though late passes saw a lull before that heat" {
  var book = Ledger.new()
  book.update([heat(0, 0), heat(96, 1300)])
  book.update([heat(48, -1300)], [clear_pass(12), clear_pass(36)])
  expect book.fire_sizes() == [3]
}

test "heat beside a fire joins it if set-aside heat on its ground kept it from ending" {
  passes = [clear_pass(12), Pass { ..clear_pass(36), hot_cells: 1 }]
  var book = Ledger.new()
  book.update([heat(0, -19_450), heat(36, -19_600), heat(48, -19_000)], passes)
  expect book.fire_sizes() == [2]
}
