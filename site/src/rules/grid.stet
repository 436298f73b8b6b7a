// The points of the chart. Everything here is in whole numbers, so a ground that is exactly on a
// border is never pushed to one side of it by rounding.
import json { Json }

pub const columns = 13
pub const rows = 11

pub type Column = Int where 0 <= it < columns
pub type Row = Int where 0 <= it < rows

// Columns count from the west and rows from the north, a league apart.
pub data Point { x: Column, y: Row }

pub Point is Json

// This is none for a place that's off the chart.
pub fn point_at(x: Int, y: Int) -> Point? { Point { x: try Column.of(x), y: try Row.of(y) } }

pub fn all_points() -> List<Point> {
  var points = List<Point>()
  for y in 0..rows {
    for x in 0..columns { points.push(Point { x, y }) }
  }

  points
}

// Where this point lands when the chart is turned upside down.
pub fn Point.opposite(self) -> Point { Point { x: columns - 1 - @x, y: rows - 1 - @y } }

pub fn column_name(x: Column) -> Text { "{Char(u8(65 + x))}" }

// A name such as "C7".
pub fn Point.name(self) -> Text { "{column_name(@x)}{@y + 1}" }

pub fn squared_distance(a: Point, b: Point) -> Int {
  claim result >= 0

  (a.x - b.x) * (a.x - b.x) + (a.y - b.y) * (a.y - b.y)
}

// Seen from `eye`, this is positive if b is clockwise of a, and zero if the three are in line.
pub fn cross(eye: Point, a: Point, b: Point) -> Int {
  (a.x - eye.x) * (b.y - eye.y) - (a.y - eye.y) * (b.x - eye.x)
}

// Seen from `eye`, this is positive if a and b are less than a right angle apart.
pub fn dot(eye: Point, a: Point, b: Point) -> Int {
  (a.x - eye.x) * (b.x - eye.x) + (a.y - eye.y) * (b.y - eye.y)
}

expect Point { x: 2, y: 6 }.name() == "C7"
expect Point { x: 2, y: 1 }.opposite() == Point { x: 10, y: 9 }
expect point_at(13, 0) is none and point_at(0, -1) is none
