// The geometry that the round pictures share. Each is 600 units across with its origin in the
// middle, and angles run clockwise from the top.
import ./parts { Cover }

pub const view_box = "-300 -300 600 600"
pub const bolt_radius = 208.0

pub data Point { x: F64, y: F64 }

pub fn Point.pair(self) -> Text { "{@x.to_fixed(1)} {@y.to_fixed(1)}" }

pub fn point_at(degrees: F64, radius: F64) -> Point {
  Point { x: radius * degrees.to_radians().sin(), y: -radius * degrees.to_radians().cos() }
}

pub fn bolt_angle(cover: Cover, position: Int) -> F64 {
  360.0 * F64(position) / F64(cover.bolt_count)
}

pub fn bolt_point(cover: Cover, position: Int, radius: F64 = bolt_radius) -> Point {
  point_at(bolt_angle(cover, position), radius)
}

// The gasket has two spots for each bolt, as in seal.spot_forces.
pub fn spot_angle(cover: Cover, spot: Int) -> F64 { bolt_angle(cover, spot) / 2.0 }

pub fn arc(middle: F64, degrees: F64, radius: F64) -> Text {
  start = point_at(middle - degrees / 2.0, radius)
  end = point_at(middle + degrees / 2.0, radius)
  "M {start.pair()} A {radius} {radius} 0 0 1 {end.pair()}"
}

// How far across or down the picture a coordinate is, for HTML that's laid over it.
pub fn percent(coordinate: F64) -> F64 { (coordinate + 300.0) / 6.0 }

pub fn hexagon(radius: F64) -> Text {
  corners = List.filled_by(6, corner => point_at(60.0 * F64(corner), radius).pair())
  "M {corners.join(" L ")} Z"
}
