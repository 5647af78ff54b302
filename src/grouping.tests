import ./samples { clear_pass, cloudy_pass, heat, history_of, hour }
import ./satellite { Pass, Service }

// Renumbers labels in the order that they first appear, so that two labelings can be compared.
fn renumbered(labels: [Size]) -> List<Int> {
  var seen = Map<Size, Bool>()
  labels.map(each => seen.position_or_insert(each, true))
}

fn groups_of(members: [Member], passes: [Pass]) -> List<Int> {
  renumbered(label(members, Hindsight { history: history_of(passes) }))
}

fn groups(detections: [Detection], passes: [Pass] = []) -> List<Int> {
  groups_of(detections.map(detection => Member { detection }), passes)
}

test "nearby heat from either service is one fire, and far heat is another" {
  expect groups([heat(0, 0), heat(3, 1500, 0, :coarse), heat(0, 9000)]) == [0, 0, 1]
}

test "heat between two fires joins them" {
  expect groups([heat(0, 0), heat(0, 2600)]) == [0, 1]
  expect groups([heat(0, 0), heat(0, 2600), heat(12, 1300)]) == [0, 0, 0]
}

test "a fire continues through a month of cloud, or of no passes" {
  expect groups([heat(0, 0), heat(720, 0)], [cloudy_pass(12), cloudy_pass(700)]) == [0, 0]
  expect groups([heat(0, 0), heat(720, 0)]) == [0, 0]
}

test "heat where a fire has ended is a new fire, unless a late detection fills the gap" {
  passes = [clear_pass(12), clear_pass(36)]
  expect groups([heat(0, 0), heat(48, 0)], passes) == [0, 1]
  expect groups([heat(0, 0), heat(48, 0), heat(20, 0, 0, :coarse)], passes) == [0, 0, 0]
}

test "a pass that sees heat beside a fire doesn't end it" {
  expect groups([heat(0, 0), heat(36, 400)], [clear_pass(12), clear_pass(36)]) == [0, 0]
}

test "late passes don't split a fire, and heat beside its older part still joins it" {
  members = [
    Member { detection: heat(0, 0), fire: 0 },
    Member { detection: heat(48, 1300), fire: 0 },
    Member { detection: heat(50, -1300) },
  ]
  expect groups_of(members, [clear_pass(12), clear_pass(36)]) == [0, 0, 0]
}

type HalfDay = Int where 0 <= it <= 11
type Step = Int where -3 <= it <= 3
type EarlierFire = Int where 0 <= it <= 1
data Spot { half_day: HalfDay, east: Step, north: Step, service: Service, fire: EarlierFire? }

// Compares every pair, with no index and nothing remembered. Each pass is fine, and is either clear
// everywhere or cloudy everywhere, so a fire ends when the clear ones since its heat span a day.
fn slow_labels(members: [Member], clear_times: [Moment]) -> List<Size> {
  var labels: List<Size> = List.filled_by(members.size, at => at)
  for at, member in members {
    for other in 0..at {
      if member.fire is some(fire) and members[other].fire == fire {
        relabel(edit labels, other, at)
      }
    }
  }

  for at, member in members {
    time = member.detection.time
    for other in 0..at {
      var hot = members[other].detection.time
      for each in 0..members.size {
        if labels[each] == labels[other] { hot = max(hot, members[each].detection.time) }
      }

      quiet = clear_times.filter(each => hot < each < time)
      has_ended = quiet.any(first => quiet.any(second => second - first >= 24h))
      is_near = members[other].detection.reach().overlaps(member.detection.reach())
      if is_near and not has_ended { relabel(edit labels, other, at) }
    }
  }

  labels
}

fn relabel(edit labels: List<Size>, a: Size, b: Size) {
  (from, to) = (labels[a], labels[b])
  labels = labels.map(each => if each == from { to } else { each })
}

test "the groups match a slow model's" (spots: List<Spot>, is_cloudy: [Bool; 12]) {
  members = spots.sorted_by(spot => spot.half_day).map(spot => Member {
    detection: heat(12 * spot.half_day, 700 * spot.east, 700 * spot.north, spot.service),
    fire: if spot.fire is some(fire) { fire } else { none },
  })

  var passes = List<Pass>(), clear_times = List<Moment>()
  for half_day in 0..12 {
    hours = 12 * half_day
    passes.push(if is_cloudy[half_day] { cloudy_pass(hours) } else { clear_pass(hours) })
    if not is_cloudy[half_day] { clear_times.push(hour(hours)) }
  }

  expect groups_of(members, passes) == renumbered(slow_labels(members, clear_times))
}

test "the order of the detections makes no difference to their groups" (spots: List<Spot>) {
  detections = spots.map(spot => heat(12 * spot.half_day, 700 * spot.east, 700 * spot.north))
  hindsight = Hindsight { history: history_of(List.filled_by(12, at => clear_pass(12 * at))) }
  members = detections.map(detection => Member { detection })
  expect renumbered(label(members, hindsight))
    == renumbered(label(members.reversed(), hindsight).reversed())
}
