// The geometry that the round pictures share. Each is 600 units across with its origin in the
// middle, and angles run clockwise from the top.
import ./parts { Cover }

pub const view_box = "-300 -300 600 600"
pub const bolt_radius = 208.0

pub data Point { x: F64, y: F64 }

pub fn Point.pair(self) -> Text { "{@x.to_fixed(1)} {@y.to_fixed(1)}" }

pub fn point_at(degrees: F64, radius: F64) -> Point {
  Point { x: radius * degrees.to_radians().sin(), y: -radius * degrees.to_radians().cos() }
}

pub fn bolt_angle(cover: Cover, position: Int) -> F64 {
  360.0 * F64(position) / F64(cover.bolt_count)
}

pub fn bolt_point(cover: Cover, position: Int, radius: F64 = bolt_radius) -> Point {
  point_at(bolt_angle(cover, position), radius)
}

// How far across or down the picture a coordinate is, for HTML that's laid over it.
pub fn percent(coordinate: F64) -> F64 { (coordinate + 300.0) / 6.0 }

pub fn hexagon(radius: F64) -> Text {
  corners = List.filled_by(6, corner => point_at(60.0 * F64(corner), radius).pair())
  "M {corners.join(" L ")} Z"
}
