// The shape that a rope makes when it's pulled tight around some posts: their convex hull.
import ./border
import ./grid { Point, cross, dot, squared_distance }

// Rope is measured in millionths of a league.
pub const league = 1_000_000

// A straight piece of the rope, which runs clockwise around the posts.
pub data Stretch { from: Point, to: Point }

// Whether the point is inside the rope or exactly on it.
pub fn encloses(posts: [Point], point: Point) -> Bool {
  not posts.is_empty() and not posts.any(first => fans_out_from(first, posts, point))
}

// From outside the rope, all the posts are within less than half of the horizon. This says whether
// that is so, with `first` at the counterclockwise end.
pub fn fans_out_from(first: Point, posts: [Point], eye: Point) -> Bool {
  posts.all(post => {
    side = cross(eye, first, post)
    side > 0 or (side == 0 and dot(eye, first, post) > 0)
  })
}

// The rope runs straight from one post to another if it leaves no post outside. When all the posts
// are in line, it runs out to the far end and back again.
pub fn is_stretch(posts: [Point], from: Point, to: Point) -> Bool {
  from != to and posts.all(post => {
    side = cross(from, to, post)
    side > 0 or (side == 0 and dot(post, from, to) <= 0)
  })
}

// The rope's straight pieces, in no particular order. No two posts may be on the same point.
pub fn stretches(posts: [Point]) -> List<Stretch> {
  claim result.sum(piece => piece.length()) == border.perimeter(posts)
  claim result.size <= posts.size * posts.size

  var found = List<Stretch>()
  for i, from in posts {
    invariant found.size <= i * posts.size

    spec earlier = found.sum(piece => piece.length())
    for j, to in posts {
      invariant found.sum(piece => piece.length())
        == earlier + posts[..j].sum(end => border.side_length(posts, from, end))

      proof border.the_stretches_are_the_sides(posts, from, to)
      if is_stretch(posts, from, to) { found.push(Stretch { from, to }) }
    }
  }

  found
}

// The posts at which the rope bends, in clockwise order.
pub fn corners(posts: [Point]) -> List<Point> {
  pieces = stretches(posts)
  var piece = pieces.first() else return []
  var found = List<Point>()
  for _ in pieces {
    found.push(piece.from)
    piece = pieces.first_where(next => next.from == piece.to) else panic("the rope has a loose end")
  }

  found
}

// This is rounded up, so that a rope that is found long enough really is.
pub fn Stretch.length(self) -> Int {
  spec across = (@to.x - @from.x) * league
  spec down = (@to.y - @from.y) * league
  spec exact_square = across * across + down * down
  claim result >= 0 and result * result >= exact_square
  claim result == 0 or (result - 1) * (result - 1) < exact_square

  square = squared_distance(@from, @to) * league * league
  root = square.isqrt()
  if root * root == square { root } else { root + 1 }
}

// How much rope it takes to go around the posts.
pub fn length(posts: [Point]) -> Int {
  claim result == border.perimeter(posts)

  stretches(posts).sum(piece => piece.length())
}

// The area inside the rope, in square leagues.
pub fn area(posts: [Point]) -> F64 {
  F64(stretches(posts).sum(piece => cross(Point { x: 0, y: 0 }, piece.from, piece.to))) / 2.0
}
