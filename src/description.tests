import ./geo { Compass }
import ./record { Record }
import ./samples { clear_pass, cloudy_pass, deliver, heat, hour, picture_after, sample_district }
import ./satellite { Detection, Pass }

fn described(hours: Int, detections: [Detection], passes: [Pass] = []) -> Text {
  seen = picture_after(hours, detections, passes)
  describe(seen, seen.fires[0])
}

test "a merged fire is described once, in local time" {
  var saved = Record.new()
  deliver(edit saved, 10, [heat(5, 0), heat(5, 2600)])
  deliver(edit saved, 34, [heat(17, 1300, 400), heat(29, 2600, 1200)], [cloudy_pass(30)])
  seen = Picture(saved, sample_district(), hour(34))
  expect seen.fires.size == 1
  expect describe(seen, seen.fires[0]) == """
    F1: BURNING
      Includes    F2, merged into F1 on 2027-02-21 07:00
      Heat        4 detections, first 2027-02-20 02:00, last 2027-02-21 02:00
      Since then  1 pass blocked by cloud
      Extent      56 ha, 3.0 km east-west by 1.6 km north-south, around -36.9946, -72.9854
      Growth      to the northeast, by up to 1.4 km after 2027-02-20 02:00
      Villages    Bajo: 2.2 km to the east of it
                  Alto: 8.9 km to the north of it

    """
}

test "a cloudy pass, a missing one and a quiet one each read differently" {
  cloudy = described(60, [heat(0, 0)], [cloudy_pass(12), cloudy_pass(48), clear_pass(50, :coarse)])
  expect cloudy.starts_with("F1: NOT SEEN CLEARLY")
  expect cloudy.contains("2 passes blocked by cloud") and cloudy.contains("1 pass too coarse")

  missing = described(60, [heat(0, 0)])
  expect missing.starts_with("F1: NOT SEEN CLEARLY") and missing.contains("no pass has been")

  expect described(60, [heat(0, 0)], [clear_pass(12), cloudy_pass(48)]).starts_with("F1: QUIET")
  expect described(60, [heat(0, 0)], [clear_pass(12), clear_pass(48)]).starts_with("F1: ENDED")
}

test "a village's distance is rounded down" {
  expect described(1, [heat(0, 3820)]).contains("Bajo: 0.9 km to the east")
  expect described(1, [heat(0, each(4750, 5000))]).contains("Bajo: IN OR WITHIN 100 m")
}

test "a description says where the fire could burn on unreported" {
  expect described(1, [heat(0, -18_800)]).contains("next to Pulp mill")
  expect described(1, [heat(0, 44_000)]).contains("at the edge of the watched area")
  expect not described(1, [heat(0, each(-18_000, 42_000))]).contains("Careful")
}

test "a pass with heat on a fire's ground is counted as that, whatever else it lacked" {
  passes = [clear_pass(10), each(cloudy_pass(20), clear_pass(20))]
  text = described(60, [heat(0, -19_450), heat(20, -19_600)], passes)
  expect text.starts_with("F1: NOT SEEN CLEARLY") and text.contains("1 pass clear and quiet")
  expect text.contains("1 pass with heat on its ground\n  Extent")
}

test "heat on a fire's ground that's dated in the future says nothing of it" {
  expect described(60, [heat(0, 0), heat(62, 0)], [clear_pass(10)]).starts_with("F1: QUIET")
}

type Tenths = Int where 28 <= it <= 31
type Slack = Int where -40 <= it <= 40
type Cells = Int where 4 <= it <= 30

// A straight run from the origin, whose length prints as `tenths` of a kilometer.
data Run { way: Compass, tenths: Tenths, more_meters: Slack, cells: Cells }

fn Run.detections(self) -> List<Detection> {
  angle = (45.0 * F64(Int(@way))).to_radians()
  List.filled_by(@cells, at => {
    meters = F64((100 * @tenths + @more_meters) * (at + 1)) / F64(@cells)
    east = (meters * angle.sin()).round().to_int() else panic("it's finite")
    north = (meters * angle.cos()).round().to_int() else panic("it's finite")
    heat(12, east, north)
  })
}

// Whether any of them went within one compass point of `way`.
fn go_toward(way: Str, runs: [Run]) -> Bool {
  runs.any(run => [7, 0, 1].any(turn => Compass.all[(Int(run.way) + turn) % 8].label == way))
}

test "a distance of growth is one that the fire ran within a point of the direction beside it" (
  runs: [Run; 4],
) {
  text = described(12, runs.flat_map(run => run.detections()) + [heat(0, 0)])
  (_, some(line)) = text.cut_text("Growth      ") else panic("every fire has that line")
  (ways, some(length)) = line.cut_text(", by up to ") else panic("it has grown")
  longest = runs.filter(run => runs.all(other => other.tenths <= run.tenths))
  expect length.starts_with("{longest[0].tenths / 10}.{longest[0].tenths % 10} km after")

  match ways.words().map(word => word.trim_suffix(",")) {
    ["to", "the", way] => expect go_toward(way, longest)
    ["mostly", "to", "the", most, "but", "farthest", "to", "the", way] => {
      expect go_toward(way, longest) and not go_toward(most, longest)
    }
    else => expect ways == "on several sides"
  }
}
