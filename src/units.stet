// How positions and lengths are printed.
import ./geo { Point, degrees }

pub fn position(point: Point) -> Text {
  "{degrees(point.lat).to_fixed(4)}, {degrees(point.lon).to_fixed(4)}"
}

// For a fire's size or growth.
pub fn km_to_nearest(meters: F64) -> Text { "{(meters / 1000.0).to_fixed(1)} km" }

// For a distance from a village, so that a fire never seems farther than it is.
pub fn km_rounded_down(meters: Int) -> Text { "{meters / 1000}.{meters / 100 % 10} km" }
