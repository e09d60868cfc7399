// The five places that a brick can be, and how many are in each.
import ./arc { Point }
import ./cause { Cause }
import ./flight { Flight }

// A mason has a brick from `from` until `let_go`, and has turned back for another by `free_at`.
// `caught_at` is none for a brick that came off the pile.
pub data Hold { mason: Size, brick: Size, from: Int, let_go: Int, free_at: Int, caught_at: Point? }

// A brick's trip from the mason `thrower` toward the next one.
pub data Pass { brick: Size, thrower: Size, flight: Flight }

pub fn Pass.catcher(self) -> Int { @thrower + 1 }

pub type Drop { pub readonly pass: Pass, pub readonly cause: Cause }
  // The cause that's shown is the one that was proved true of the flight.
  claim @pass.flight.outcome == :dropped(@cause)

pub fn Drop.new(pass: Pass, cause: Cause) -> Drop {
  proved require pass.flight.outcome == :dropped(cause)

  Drop { pass, cause }
}

pub type Brick = waiting | held(Hold) | airborne(Pass) | laid | dropped(Drop)

pub fn Brick.is_held_by(self, mason: Int) -> Bool { self is :held(hold) and hold.mason == mason }

pub data Tally {
  waiting: Int = 0,
  held: Int = 0,
  airborne: Int = 0,
  laid: Int = 0,
  dropped: Int = 0,
}

pub fn Tally.of(bricks: [Brick]) -> Tally {
  claim result.waiting + result.held + result.airborne + result.laid + result.dropped == bricks.size
  claim result.waiting == bricks.count(brick => brick is :waiting)
  claim result.held == bricks.count(brick => brick is :held(_))
  claim result.airborne == bricks.count(brick => brick is :airborne(_))
  claim result.laid == bricks.count(brick => brick is :laid)
  claim result.dropped == bricks.count(brick => brick is :dropped(_))

  var tally = Tally {}
  for brick in bricks {
    match brick {
      :waiting => tally.waiting += 1
      :held(_) => tally.held += 1
      :airborne(_) => tally.airborne += 1
      :laid => tally.laid += 1
      :dropped(_) => tally.dropped += 1
    }
  }

  tally
}
