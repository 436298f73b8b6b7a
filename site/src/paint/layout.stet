// Where things go on a chart. Every chart is drawn at this size, and scaled to fit its canvas.
import ../rules/grid { Point, point_at }

pub const cell = 60.0
pub const margin = 70.0
pub const width = 2.0 * margin + cell * F64(grid.columns - 1)
pub const height = 2.0 * margin + cell * F64(grid.rows - 1)

// A place on the drawing, which needn't be a point of the grid.
pub data Spot { x: F64, y: F64 }

pub fn spot_of(point: Point) -> Spot {
  Spot { x: margin + cell * F64(point.x), y: margin + cell * F64(point.y) }
}

// The nearest point of the grid, or none if the spot is on the frame or beyond it.
pub fn Spot.point(self) -> Point? {
  point_at(try ((@x - margin) / cell).round().to_int(), try ((@y - margin) / cell).round().to_int())
}

pub fn Spot.toward(self, other: Spot, fraction: F64) -> Spot {
  Spot { x: @x + (other.x - @x) * fraction, y: @y + (other.y - @y) * fraction }
}

// The spot at this angle and distance from here.
pub fn Spot.away(self, angle: F64, distance: F64) -> Spot {
  Spot { x: @x + distance * angle.cos(), y: @y + distance * angle.sin() }
}

test "a spot belongs to the point that's nearest" (point: Point) {
  center = spot_of(point)
  expect Spot { x: center.x + each(-29.0, 29.0), y: center.y + each(-29.0, 29.0) }.point() == point
}

expect Spot { x: 20.0, y: 300.0 }.point() is none
