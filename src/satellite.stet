// What the two services report: hot cells, and the passes that looked for them.
import ./geo { Bounds, Point }
import ./outline { Outline }

// Two hot cells are nearby if there's at most this much ground between them.
const max_gap_meters = 1000

pub table Service | cell_meters: Int | title: Str {
  fine            | 375              | "375 m service"
  coarse          | 1000             | "1 km service"
}

// A hot cell. `time` is that of the pass that saw it. Two equal ones are the same detection.
pub data Detection { time: Moment, service: Service, center: Point }

pub fn Detection.cell(self) -> Bounds { @widened_by(0) }

// The cell, and the ground that its fire could move to and still count as nearby.
pub fn Detection.surroundings(self) -> Bounds { @widened_by(max_gap_meters) }

// Two detections are nearby if their reaches overlap.
pub fn Detection.reach(self) -> Bounds { @widened_by(max_gap_meters / 2) }

fn Detection.widened_by(self, meters: Int) -> Bounds {
  Bounds.around(@center, @service.cell_meters.ceil_div(2) + meters)
}

pub data Pass {
  time: Moment,
  service: Service,
  area: Bounds,           // what the service was asked about
  swath: Outline,         // the ground that the satellite flew over
  clouds: List<Outline>,  // the parts of it that were hidden
  hot_cells: Size,        // how many detections it made in `area`
}

// A pass, and how many of its detections have arrived.
pub data Survey { pass: Pass, received: Int }

// Returns a survey for each pass, oldest first. A detection that's listed twice counts once.
pub fn surveys(passes: [Pass], detections: [Detection]) -> List<Survey> {
  var centers = Map<(Service, Moment), Set<Point>>()
  for detection in detections {
    centers.get_or_insert((detection.service, detection.time), Set()).add(detection.center)
  }

  var found = List<Survey>()
  for pass in passes {
    received = match centers.get((pass.service, pass.time)) {
      some(points) => points.count(point => pass.area.has(point))
      none => 0
    }

    found.push(Survey { pass, received })
  }

  found.sort_by(survey => survey.pass.time)
  found
}
