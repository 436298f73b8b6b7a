// Proves that the rope which is measured is the border of the waters that score. A side is defined
// here by the enclosed points alone, and not by how the rope's code finds it. Nothing here runs.
import ./convexity { beyond, no_line_parts_a_point_inside }
import ./fleet { Fleet, Side }
import ./grid { Point, cross, dot }
import ./rope { Stretch, encloses, is_stretch }

// Going clockwise from one end to the other, the point is on the inner side, or between the ends.
spec fn is_within(from: Point, to: Point, point: Point) -> Bool {
  cross(from, to, point) > 0 or (cross(from, to, point) == 0 and dot(point, from, to) <= 0)
}

// One whole side of the waters: both of its ends are in them, and none of them is outside it.
pub spec fn is_side(posts: [Point], from: Point, to: Point) -> Bool {
  from != to
    and encloses(posts, from)
    and encloses(posts, to)
    and every point: Point { not encloses(posts, point) or is_within(from, to, point) }
}

// The sides' lengths, added up. Every side runs from one post to another, as is proved below, so
// this has each of them once if no two posts share a point.
pub spec fn perimeter(posts: [Point]) -> Int {
  posts.sum(from => posts.sum(to => side_length(posts, from, to)))
}

pub spec fn side_length(posts: [Point], from: Point, to: Point) -> Int {
  if is_side(posts, from, to) { Stretch { from, to }.length() } else { 0 }
}

pub proof fn the_stretches_are_the_sides(posts: [Point], from: Point, to: Point) {
  claim is_side(posts, from, to)
    == (posts.has(from) and posts.has(to) and is_stretch(posts, from, to))

  if posts.has(from) and posts.has(to) and is_stretch(posts, from, to) {
    prove every point: Point { not encloses(posts, point) or is_within(from, to, point) } by {
      if not is_within(from, to, point) { a_stretch_shuts_out(posts, from, to, point) }
    }
  }

  if is_side(posts, from, to) { a_side_ends_at_posts(posts, from, to) }
}

// `dot(from, to, point)` is how far the point is along the line, times the distance between the
// ends.
proof fn between_the_ends(from: Point, to: Point, point: Point) {
  require from != to and cross(from, to, point) == 0
  claim (dot(point, from, to) <= 0) == (0 <= dot(from, to, point) <= dot(from, to, to))
  claim (dot(from, to, point) == 0) == (point == from)
  claim (dot(from, to, point) == dot(from, to, to)) == (point == to)

  (along, whole) = (dot(from, to, point), dot(from, to, to))

  // This holds for any three points, and here the cross product is zero.
  prove whole * dot(point, from, to)
    == along * (along - whole) + cross(from, to, point) * cross(from, to, point)
  signs_agree(whole, along, dot(point, from, to))
  prove if along == whole {
    whole * (point.x - to.x) == 0 and whole * (point.y - to.y) == 0
  }
}

proof fn signs_agree(whole: Int, along: Int, product: Int) {
  require whole > 0 and whole * product == along * (along - whole)
  claim (product <= 0) == (0 <= along <= whole)
}

// Take the stretch's line through `eye`, and tilt it a little. On this chart two dot products
// differ by less than 1000, so the tilt only matters for a post that's in line.
proof fn tilting_shuts_out(posts: [Point], from: Point, to: Point, eye: Point, tilt: Int) {
  require tilt == 1 or tilt == -1
  require every post in posts {
    cross(from, to, post) > cross(from, to, eye)
      or (cross(from, to, post) == cross(from, to, eye)
        and tilt * dot(from, to, post) > tilt * dot(from, to, eye))
  }

  claim not encloses(posts, eye)

  (x, y) = (to.x - from.x, to.y - from.y)
  (east, south) = (tilt * x - 1000 * y, tilt * y + 1000 * x)

  // The cross products count a thousand times as much as the dot products.
  prove every post in posts {
    beyond(eye, east, south, post)
      == 1000 * (cross(from, to, post) - cross(from, to, eye))
        + tilt * (dot(from, to, post) - dot(from, to, eye))
  }

  no_line_parts_a_point_inside(posts, eye, east, south)
}

proof fn a_stretch_shuts_out(posts: [Point], from: Point, to: Point, eye: Point) {
  require is_stretch(posts, from, to) and not is_within(from, to, eye)
  claim not encloses(posts, eye)

  prove every post in posts {
    cross(from, to, post) != 0 or 0 <= dot(from, to, post) <= dot(from, to, to)
  }

  if cross(from, to, eye) == 0 { between_the_ends(from, to, eye) }
  tilting_shuts_out(posts, from, to, eye, if dot(from, to, eye) < 0 { 1 } else { -1 })
}

proof fn a_side_ends_at_posts(posts: [Point], from: Point, to: Point) {
  require from != to and every post in posts { is_within(from, to, post) }
  claim posts.has(from) or not encloses(posts, from)
  claim posts.has(to) or not encloses(posts, to)

  if not posts.has(from) { tilting_shuts_out(posts, from, to, from, 1) }

  if not posts.has(to) { tilting_shuts_out(posts, from, to, to, -1) }
}

pub proof fn the_starting_fleets_fit(side: Side) {
  claim perimeter(Fleet.starting(side).vessels()) <= 16 * rope.league

  one_side_leaves(side, 0)
  one_side_leaves(side, 1)
  one_side_leaves(side, 2)
  one_side_leaves(side, 3)
}

// A starting fleet is a diamond, so one short side leaves each vessel.
proof fn one_side_leaves(side: Side, from: Int) {
  require 0 <= from < 4

  spec posts = Fleet.starting(side).vessels()
  claim posts.sum(to => side_length(posts, posts[from], to)) <= 4 * rope.league

  prove every to in 0..4 {
    side_length(posts, posts[from], posts[to])
      <= if from == (to + 1) % 4 { 4 * rope.league } else { 0 }
  } by {
    the_stretches_are_the_sides(posts, posts[from], posts[to])
    cases side
    cases from
    cases to
  }
}
