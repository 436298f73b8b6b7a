import ./fleet { Fleet }
import ./grid { Point, all_points }
import ./sea { Ground, Shoal }

pub fn at(name: Str) -> Point {
  all_points().first_where(point => point.name() == name) else panic("no such point")
}

pub fn fleet_at(buoy: Str, first: Str, second: Str, third: Str) -> Fleet {
  Fleet { buoy: at(buoy), boats: [at(first), at(second), at(third)] }
}

pub fn ground_at(name: Str, shoal: Shoal = 1) -> Ground { Ground { at: at(name), shoal } }
