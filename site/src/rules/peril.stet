// What the lookout's report means, in the README's terms. The lookout's code is proved against
// this, so the two mustn't be merged. Nothing here runs.
import ./fleet { Move, Side }
import ./game { Game }
import ./grid { Point }
import ./lookout { Danger, look_out }
import ./moves { refusal }
import ./rating { rope_after }
import ./sea { Sea }

pub spec fn falls_to(sea: Sea, raider: Side, move: Move, point: Point) -> Bool {
  sea.status(point) == :held(raider.other()) and sea.after(raider, move).status(point) == :disputed
}

pub spec fn toll(sea: Sea, raider: Side, move: Move) -> Int {
  sea.grounds.sum(ground => if falls_to(sea, raider, move, ground.at) { ground.shoal } else { 0 })
}

pub spec fn is_in_danger(sea: Sea, raider: Side, leagues: Int, point: Point) -> Bool {
  any move: Move {
    refusal(sea, raider, move, leagues) is none and falls_to(sea, raider, move, point)
  }
}

// The most fish, then the least rope, the lowest boat, the northmost point and the westmost.
pub spec fn is_worst(sea: Sea, raider: Side, leagues: Int, wedge: Move) -> Bool {
  refusal(sea, raider, wedge, leagues) is none and every move: Move {
    refusal(sea, raider, move, leagues) is not none
      or (
        -toll(sea, raider, wedge),
        rope_after(sea, raider, wedge),
        wedge.boat,
        wedge.to.y,
        wedge.to.x,
      )
        <= (
          -toll(sea, raider, move),
          rope_after(sea, raider, move),
          move.boat,
          move.to.y,
          move.to.x,
        )
  }
}

// A report lists just the grounds in danger, in order, and there's none if no ground is.
pub spec fn is_report(sea: Sea, raider: Side, leagues: Int, report: Danger?) -> Bool {
  danger = report
    else return every ground in sea.grounds { not is_in_danger(sea, raider, leagues, ground.at) }

  listed = danger.grounds
  not listed.is_empty()
    and (every ground in sea.grounds {
      not is_in_danger(sea, raider, leagues, ground.at) or listed.has(ground.at)
    })
    and (every point in listed {
      is_in_danger(sea, raider, leagues, point) and any ground in sea.grounds { ground.at == point }
    })
    and (every i in 1..listed.size {
      (listed[i - 1].x, listed[i - 1].y) <= (listed[i].x, listed[i].y)
    })
    and is_worst(sea, raider, leagues, danger.wedge)
    and danger.fish == toll(sea, raider, danger.wedge)
}

spec fn played(game: Game, move: Move) -> Game {
  var next = game
  next.play(move) catch _ { return game }
  next
}

spec fn is_newly_disputed(before: Game, after: Game, point: Point) -> Bool {
  before.sea.status(point) != :disputed and after.sea.status(point) == :disputed
}

// Whatever the reply to a move is, it disputes only grounds that the lookout marked for that move,
// and spoils no more fish than it said. This goes by the game's own play, and not by the rule.
pub proof fn no_reply_is_a_surprise(game: Game, move: Move, reply: Move, report: Danger?) {
  spec rowed = played(game, move)
  spec raided = played(rowed, reply)

  require report == look_out(game, move)

  require game.refusal(move) is none and rowed.refusal(reply) is none

  claim every ground in rowed.sea.grounds {
    not is_newly_disputed(rowed, raided, ground.at)
      or (report is some(danger) and danger.grounds.has(ground.at))
  }

  claim rowed.sea.grounds.sum(ground => {
    if is_newly_disputed(rowed, raided, ground.at) { ground.shoal } else { 0 }
  }) <= (report?.fish else 0)

  spec raider = rowed.to_move()
  prove every ground in rowed.sea.grounds {
    is_newly_disputed(rowed, raided, ground.at) == falls_to(rowed.sea, raider, reply, ground.at)
  }

  prove is_report(rowed.sea, raider, rowed.rope(), report)
  prove toll(rowed.sea, raider, reply) <= (report?.fish else 0)
}
