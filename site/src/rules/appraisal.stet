// What a set of borders is worth to one nation, in fish.
import ./fleet { Side }
import ./sea { Ground, Sea, largest_shoal }

// How many hauls to look ahead.
pub type Horizon = Int where 1 <= it <= 3

pub data Appraisal {
  // The fish inside the nation's rope, including those in dispute.
  enclosed: Int,
  // The part of those that's inside the other rope too, and so is spoiled for both nations.
  disputed: Int,
}

// What the nation would really land.
pub fn Appraisal.profit(self) -> Int { @enclosed - @disputed }

// The fish that a ground would give over the next few hauls, if it were held in peace.
fn promise(ground: Ground, horizon: Horizon) -> Int {
  claim result >= ground.shoal and (horizon > 1 or result == ground.shoal)

  second = if horizon >= 2 { min(ground.shoal + 1, largest_shoal) } else { 0 }
  third = if horizon >= 3 { largest_shoal } else { 0 }
  ground.shoal + second + third
}

pub fn appraise(sea: Sea, side: Side, horizon: Horizon) -> Appraisal {
  // Only the grounds that the nation holds alone count as profit.
  claim result.profit() == sea.grounds.sum(ground => {
    if sea.status(ground.at) == :held(side) { promise(ground, horizon) } else { 0 }
  })

  claim result.disputed == sea.grounds.sum(ground => {
    if sea.status(ground.at) == :disputed { promise(ground, horizon) } else { 0 }
  })

  // It never counts on a fish that the next haul wouldn't land.
  claim horizon > 1 or result.profit() == sea.haul(side)

  (ours, theirs) = (sea.fleet(side), sea.fleet(side.other()))
  var enclosed = 0, disputed = 0
  for ground in sea.grounds {
    if not ours.claims(ground.at) { continue }
    enclosed += promise(ground, horizon)
    if theirs.claims(ground.at) { disputed += promise(ground, horizon) }
  }

  Appraisal { enclosed, disputed }
}
