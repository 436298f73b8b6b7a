// The two fleets and the fishing grounds at one moment, and who gets which fish.
import ./fleet { Fleet, Move, Side }
import ./grid { Point }

pub const largest_shoal = 3

// The number of fish that a ground gives in one round.
pub type Shoal = Int where 1 <= it <= largest_shoal

pub data Ground { at: Point, shoal: Shoal = 1 }

pub type Status = open | held(Side) | disputed

pub data Sea { west: Fleet, east: Fleet, grounds: List<Ground> }

pub fn Sea.fleet(self, side: Side) -> Fleet {
  if side == :west { @west } else { @east }
}

pub fn Sea.is_occupied(self, point: Point) -> Bool {
  claim result
    == (point == @west.buoy
      or @west.boats.has(point)
      or point == @east.buoy
      or @east.boats.has(point))

  @west.vessels().has(point) or @east.vessels().has(point)
}

pub fn Sea.after(self, side: Side, move: Move) -> Sea {
  claim result.fleet(side) == @fleet(side).after(move)
  claim result.fleet(side.other()) == @fleet(side.other()) and result.grounds == @grounds

  match side {
    :west => Sea { ..self, west: @west.after(move) }
    :east => Sea { ..self, east: @east.after(move) }
  }
}

pub fn Sea.status(self, point: Point) -> Status {
  claim every side: Side {
    (result == :held(side))
      == (@fleet(side).claims(point) and not @fleet(side.other()).claims(point))
  }

  claim (result == :disputed) == (@west.claims(point) and @east.claims(point))

  match (@west.claims(point), @east.claims(point)) {
    (true, true) => :disputed
    (true, false) => :held(:west)
    (false, true) => :held(:east)
    (false, false) => :open
  }
}

// The fish at one ground, if it has this status.
pub fn Sea.fish_at(self, ground: Ground, status: Status) -> Int {
  if @status(ground.at) == status { ground.shoal } else { 0 }
}

// The fish at all the grounds that have this status.
pub fn Sea.fish(self, status: Status) -> Int { @grounds.sum(ground => @fish_at(ground, status)) }

// What a nation would land if the nets came in now.
pub fn Sea.haul(self, side: Side) -> Int {
  claim result == @grounds.sum(ground => {
    is_ours_alone = @fleet(side).claims(ground.at) and not @fleet(side.other()).claims(ground.at)
    if is_ours_alone { ground.shoal } else { 0 }
  })

  @fish(:held(side))
}

// Fish prefer stable government. A shoal grows wherever one nation held it in peace, and is back to
// a single fish wherever it was disputed or left to itself.
pub fn Sea.next_season(self) -> Sea {
  claim result.west == @west and result.east == @east and result.grounds.size == @grounds.size
  claim every i, ground in @grounds { result.grounds[i].at == ground.at }
  claim every i, ground in @grounds {
    is_at_peace = @west.claims(ground.at) != @east.claims(ground.at)
    result.grounds[i].shoal == if is_at_peace { min(ground.shoal + 1, 3) } else { 1 }
  }

  Sea { ..self, grounds: @grounds.map(ground => Ground { ..ground, shoal: @next_shoal(ground) }) }
}

fn Sea.next_shoal(self, ground: Ground) -> Shoal {
  if @status(ground.at) is :held(_) { min(ground.shoal + 1, largest_shoal) } else { 1 }
}

// Every fish is counted once: it's landed by one nation, or disputed, or in open water.
pub proof fn no_fish_is_landed_twice(sea: Sea) {
  claim sea.haul(:west) + sea.haul(:east) + sea.fish(:disputed) + sea.fish(:open)
    == sea.grounds.sum(ground => ground.shoal)
}

pub proof fn an_overlap_earns_nothing(sea: Sea, ground: Ground, side: Side) {
  require sea.west.claims(ground.at) and sea.east.claims(ground.at)
  claim sea.fish_at(ground, :held(side)) == 0
}

// If the nations swap fleets then they swap catches, so no border rule favors either one.
pub proof fn both_sides_follow_one_rule(sea: Sea, side: Side) {
  claim Sea { west: sea.east, east: sea.west, grounds: sea.grounds }.haul(side)
    == sea.haul(side.other())
}
