// Things that are on their way: a boat between two points, and a catch coming out of the water.
import browser
import ../rules/sea { Sea }
import ./ink { Pen, color, write }
import ./layout { Spot, spot_of }

// Starts and ends gently, for a fraction from 0 to 1.
pub fn ease(fraction: F64) -> F64 { fraction * fraction * (3.0 - 2.0 * fraction) }

// The border around vessels that may be off the grid. It's only drawn, and never scores.
pub fn taut(spots: [Spot]) -> List<Spot> {
  eastward = spots.sorted_by(spot => (spot.x, spot.y))
  one_side(eastward) + one_side(eastward.reversed())
}

// One half of Andrew's monotone chain, without its last corner.
fn one_side(spots: [Spot]) -> List<Spot> {
  var chain = List<Spot>()
  for spot in spots {
    while chain.size >= 2
        and not bends_outward(chain[chain.size - 2], chain[chain.size - 1], spot) {
      _ = chain.pop()
    }

    chain.push(spot)
  }

  _ = chain.pop()
  chain
}

fn bends_outward(a: Spot, b: Spot, c: Spot) -> Bool {
  (b.x - a.x) * (c.y - a.y) > (b.y - a.y) * (c.x - a.x)
}

// Each ground's catch floats up from it, and fades.
pub fn paint_haul(pen: Pen, sea: Sea, fraction: F64) {
  pen.save()
  pen.global_alpha = min(1.0, 3.0 * (1.0 - fraction))
  for ground in sea.grounds {
    :held(side) = sea.status(ground.at) else continue
    at = spot_of(ground.at)
    risen = Spot { ..at, y: at.y - 14.0 - 30.0 * fraction.sqrt() }
    write(pen, "+{ground.shoal}", risen, "bold 30px", color(side), halo: "#fffaf0")
  }

  pen.restore()
}
