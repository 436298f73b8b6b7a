// The maps in the atlas.
import browser
import ../rules/fleet { Fleet, Side }
import ../rules/sea { Sea }
import ./backdrop
import ./fish
import ./ink { Pen, color, fill, stroke, trace_loop }
import ./layout { Spot, spot_of }
import ./marks
import ./motion
import ./scene
import ./vessels
import ./waters { border_of }

// One round, with the borders that it began with in outline.
pub fn paint_round(pen: Pen, before: Sea, sea: Sea) {
  backdrop.paint(pen, :antique)
  scene.paint_waters(pen, sea)
  for side in Side.all {
    trace_loop(pen, border_of(before.fleet(side)))
    stroke(pen, color(side, opacity: 0.6), 2.5, dash: 9.0, gap: 8.0)
    for boat, from in before.fleet(side).boats {
      to = sea.fleet(side).boats[boat]
      if to != from { marks.paint_course(pen, side, from, to) }
    }
  }

  scene.paint_afloat(pen, sea, 0.0)
}

// Every border up to a moment, laid one over another, so that water is darker the longer it was
// claimed. `seas` has the start and then each round, and `moment` may be between two of them.
pub fn paint_ages(pen: Pen, seas: [Sea], moment: F64) {
  backdrop.paint(pen, :antique)
  latest = moment.floor().to_int_clamped(0, seas.size - 1)
  for sea in seas[..latest + 1] {
    for side in Side.all {
      trace_loop(pen, border_of(sea.fleet(side)))
      fill(pen, color(side, opacity: 0.075))
      stroke(pen, color(side, opacity: 0.5), 1.2)
    }
  }

  (from, to) = (seas[latest], seas.get(latest + 1) else seas[latest])
  fleets = Side.all.map(side => between(from.fleet(side), to.fleet(side), moment - F64(latest)))
  for side in Side.all { waters.paint_rope(pen, motion.taut(fleets[Int(side)]), side) }
  fish.paint_around(pen, from, 0.0, () => {
    for side in Side.all { vessels.paint_fleet(pen, side, fleets[Int(side)], 0.0) }
  })
}

// Where the buoy and the boats are, part of the way from one fleet to the other.
fn between(from: Fleet, to: Fleet, fraction: F64) -> List<Spot> {
  List.filled_by(
    4,
    i => spot_of(from.vessels()[i]).toward(spot_of(to.vessels()[i]), motion.ease(fraction)),
  )
}
