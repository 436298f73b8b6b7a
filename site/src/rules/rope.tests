import ./grid { all_points }

fn at(x: grid.Column, y: grid.Row) -> Point { Point { x, y } }

test "a rope around a rectangle follows its sides, in whatever order the posts come" {
  posts = [at(1, 1), at(5, 4), at(5, 1), at(1, 4)]
  expect corners(posts) == [at(1, 1), at(5, 1), at(5, 4), at(1, 4)]
  expect length(posts) == 14 * league
  expect area(posts) == 12.0
  expect all_points().count(point => encloses(posts, point)) == 20
}

test "a post that's inside the rope, or along it, makes no corner" {
  posts = [at(0, 0), at(4, 0), each(at(1, 1), at(2, 0)), at(0, 3)]
  expect corners(posts) == [at(0, 0), at(4, 0), at(0, 3)]
  expect length(posts) == 12 * league
  expect area(posts) == 6.0
}

test "around posts in line, the rope goes out and back, and encloses just that line" {
  posts = [at(2, 2), at(8, 2), at(4, 2), at(5, 2)]
  expect length(posts) == 12 * league
  expect area(posts) == 0.0
  expect encloses(posts, at(7, 2))
  expect not encloses(posts, each(at(1, 2), at(9, 2), at(5, 3)))
}

test "a point exactly on a slanting stretch is enclosed" {
  posts = [at(0, 0), at(9, 3), at(0, 3), at(1, 2)]
  expect encloses(posts, at(6, 2))
  expect not encloses(posts, at(7, 2))
}

// The models below use triangles and floating point, and share no code with the rope.
fn distance(a: Point, b: Point) -> F64 { F64((a.x - b.x).pow(2) + (a.y - b.y).pow(2)).sqrt() }

fn doubled_area(a: Point, b: Point, c: Point) -> Int {
  (a.x * (b.y - c.y) + b.x * (c.y - a.y) + c.x * (a.y - b.y)).abs()
}

fn is_in_triangle(p: Point, a: Point, b: Point, c: Point) -> Bool {
  parts = doubled_area(p, a, b) + doubled_area(p, b, c) + doubled_area(p, c, a)
  parts == doubled_area(a, b, c)
    and min(a.x, min(b.x, c.x)) <= p.x <= max(a.x, max(b.x, c.x))
    and min(a.y, min(b.y, c.y)) <= p.y <= max(a.y, max(b.y, c.y))
}

fn tour(stops: [Point]) -> F64 {
  var total = 0.0
  for i, stop in stops { total += distance(stop, stops[(i + 1) % stops.size]) }
  total
}

fn model_length(a: Point, b: Point, c: Point, d: Point) -> F64 {
  if is_in_triangle(a, b, c, d) { return tour([b, c, d]) }
  if is_in_triangle(b, a, c, d) { return tour([a, c, d]) }
  if is_in_triangle(c, a, b, d) { return tour([a, b, d]) }
  if is_in_triangle(d, a, b, c) { return tour([a, b, c]) }
  min(tour([a, b, c, d]), min(tour([a, b, d, c]), tour([a, c, b, d])))
}

fn expect_like_model(a: Point, b: Point, c: Point, d: Point, points: [Point]) {
  posts = [a, b, c, d]
  if Set.of(posts).size < 4 { return }
  expected = model_length(a, b, c, d)
  expect -0.001 < F64(length(posts)) - expected * F64(league) < 4.0
  expect (tour(corners(posts)) - expected).abs() < 1e-9

  // The four triangles cover the waters exactly twice.
  triangles = [(a, b, c), (a, b, d), (a, c, d), (b, c, d)]
  expect area(posts) == F64(triangles.sum(((q, r, s)) => doubled_area(q, r, s))) / 4.0
  for p in points {
    expect encloses(posts, p) == triangles.any(((q, r, s)) => is_in_triangle(p, q, r, s))
  }
}

test "the rope agrees with a model made of triangles" (a: Point, b: Point, c: Point, d: Point) {
  expect_like_model(a, b, c, d, all_points())
}

test "it agrees for every four posts in a small patch, where many are in line" {
  patch = all_points().filter(point => point.x < 4 and point.y < 4)
  for i, a in patch {
    for b in patch[i + 1..] {
      for c in patch {
        for d in patch[i + 1..] { expect_like_model(a, b, c, d, patch) }
      }
    }
  }
}

// Each side is rounded up, so the claims would let a fleet that just fits be refused. This tries
// every fleet that the west can have, and the east's are the same upside down.
test "rounding never changes whether a fleet fits a rope of whole leagues" {
  set_time_limit(5m)
  buoy = at(3, 5)
  points = all_points().filter(point => point != buoy)
  for i, a in points {
    for j in i + 1..points.size {
      for c in points[j + 1..] {
        needed = length([buoy, a, points[j], c]).ceil_div(league)
        expect F64(needed) == (model_length(buoy, a, points[j], c) - 1e-9).ceil()
      }
    }
  }
}
