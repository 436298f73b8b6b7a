// A nation: three rowboats, a buoy, and the rope around them.
import json { Json }
import ./border
import ./grid { Point }
import ./rope

pub type Side = west | east

pub Side is Json

pub fn Side.other(self) -> Side {
  if self == :west { :east } else { :west }
}

pub type Boat = Int where 0 <= it < 3

// A move names a boat, so the buoy can never be moved.
pub data Move { boat: Boat, to: Point }

pub Move is Json

pub data Fleet { buoy: Point, boats: [Point; 3] }

pub fn Fleet.starting(side: Side) -> Fleet {
  west = Fleet {
    buoy: Point { x: 3, y: 5 },
    boats: [Point { x: 2, y: 3 }, Point { x: 0, y: 5 }, Point { x: 2, y: 7 }],
  }

  if side == :west { return west }
  Fleet {
    buoy: west.buoy.opposite(),
    boats: [west.boats[0].opposite(), west.boats[1].opposite(), west.boats[2].opposite()],
  }
}

pub fn Fleet.vessels(self) -> [Point; 4] { [@buoy, @boats[0], @boats[1], @boats[2]] }

// Whether the point is in this nation's waters. Both nations use it, so a point on a border is
// inside for either of them.
pub fn Fleet.claims(self, point: Point) -> Bool {
  claim result == rope.encloses([@buoy, @boats[0], @boats[1], @boats[2]], point)

  // A nation's own vessels are never outside its waters.
  claim result or (point != @buoy and not @boats.has(point))

  rope.encloses(@vessels(), point)
}

pub fn Fleet.border(self) -> List<Point> { rope.corners(@vessels()) }

pub fn Fleet.rope_needed(self) -> Int {
  // This is the border of the very waters that `claims` scores.
  claim result == border.perimeter([@buoy, @boats[0], @boats[1], @boats[2]])
  claim never panics

  rope.length(@vessels())
}

pub fn Fleet.area(self) -> F64 { rope.area(@vessels()) }

pub fn Fleet.after(self, move: Move) -> Fleet {
  claim result.buoy == @buoy
  claim every boat: Boat {
    result.boats[boat] == if boat == move.boat { move.to } else { @boats[boat] }
  }

  var moved = self
  moved.boats[move.boat] = move.to
  moved
}
