// Puts the parts of a chart together.
import ../rules/fleet { Side }
import ../rules/sea { Sea }
import ./backdrop
import ./fish
import ./ink { Pen }
import ./layout { spot_of }
import ./vessels
import ./waters { border_of }

pub fn paint(pen: Pen, sea: Sea, seconds: F64) {
  backdrop.paint(pen, :living)
  waters.paint(pen, border_of(sea.west), border_of(sea.east))
  fish.paint_grounds(pen, sea, seconds)
  for side in Side.all {
    fleet = sea.fleet(side)
    vessels.paint_buoy(pen, side, spot_of(fleet.buoy), seconds)
    for boat in 0..3 {
      vessels.paint_boat(pen, side, boat, spot_of(fleet.boats[boat]), seconds)
    }
  }

  fish.paint_tags(pen, sea)
}
