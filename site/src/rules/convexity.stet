// Proves that `encloses` is exactly the convex hull, border included: a point is left outside if,
// and only if, some straight line parts it from all of the posts. Nothing here runs.
import ./grid { Point, cross, dot }
import ./rope { encloses, fans_out_from }

// How far the post is beyond a line through `eye` that faces in the direction (east, south).
pub spec fn beyond(eye: Point, east: Int, south: Int, post: Point) -> Int {
  east * (post.x - eye.x) + south * (post.y - eye.y)
}

spec fn is_parted(posts: [Point], eye: Point, east: Int, south: Int) -> Bool {
  every post in posts { beyond(eye, east, south, post) > 0 }
}

pub proof fn a_line_parts_every_point_outside(posts: [Point], eye: Point) {
  require not encloses(posts, eye)
  claim any east: Int {
    any south: Int { is_parted(posts, eye, east, south) }
  }

  if posts.first_where(first => fans_out_from(first, posts, eye)) is some(first) {
    // Take the line from the eye to the first post, and tilt it a little away from the others.
    (x, y) = (first.x - eye.x, first.y - eye.y)
    prove every post in posts { beyond(eye, x - 400 * y, y + 400 * x, post) > 0 } by {
      // On this chart a dot product is smaller than 400, so it only matters for a post in line.
      prove beyond(eye, x - 400 * y, y + 400 * x, post)
        == 400 * cross(eye, first, post) + dot(eye, first, post)
    }
  }
}

pub proof fn no_line_parts_a_point_inside(posts: [Point], eye: Point, east: Int, south: Int) {
  require is_parted(posts, eye, east, south)
  claim not encloses(posts, eye)

  if posts.size > 0 {
    one_post_comes_first(posts, eye, east, south)
    first = first_post(posts, eye)
    prove every post in posts { cross(eye, first, post) != 0 or dot(eye, first, post) > 0 } by {
      in_line_means_same_way(eye, east, south, first, post)
    }
  }
}

// The post that is farthest counterclockwise.
spec fn first_post(posts: [Point], eye: Point) -> Point {
  if posts.size <= 1 { return posts.first() else eye }
  other = first_post(posts[1..], eye)
  if cross(eye, posts[0], other) >= 0 { posts[0] } else { other }
}

proof fn one_post_comes_first(posts: [Point], eye: Point, east: Int, south: Int) {
  require posts.size > 0 and is_parted(posts, eye, east, south)
  claim posts.has(first_post(posts, eye))
  claim every post in posts { cross(eye, first_post(posts, eye), post) >= 0 }

  if posts.size > 1 {
    one_post_comes_first(posts[1..], eye, east, south)
    other = first_post(posts[1..], eye)
    if cross(eye, posts[0], other) >= 0 {
      prove every post in posts[1..] { cross(eye, posts[0], post) >= 0 } by {
        clockwise_is_transitive(eye, east, south, posts[0], other, post)
      }
    }
  }
}

proof fn clockwise_is_transitive(eye: Point, east: Int, south: Int, a: Point, b: Point, c: Point) {
  require beyond(eye, east, south, a) > 0 and beyond(eye, east, south, b) > 0
  require beyond(eye, east, south, c) > 0
  require cross(eye, a, b) >= 0 and cross(eye, b, c) >= 0
  claim cross(eye, a, c) >= 0

  prove beyond(eye, east, south, b) * cross(eye, a, c)
    == beyond(eye, east, south, a) * cross(eye, b, c)
      + beyond(eye, east, south, c) * cross(eye, a, b)
}

proof fn in_line_means_same_way(eye: Point, east: Int, south: Int, a: Point, b: Point) {
  require beyond(eye, east, south, a) > 0 and beyond(eye, east, south, b) > 0
  claim cross(eye, a, b) != 0 or dot(eye, a, b) > 0

  prove dot(eye, a, a) > 0
  prove beyond(eye, east, south, b) * dot(eye, a, a)
    == beyond(eye, east, south, a) * dot(eye, a, b)
      + beyond(eye, south, -east, a) * cross(eye, a, b)
}
