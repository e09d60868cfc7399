// What happened in a load up to some tick, and where it went wrong.
import ./brick { Drop, Hold, Pass }
import ./cause { Cause }
import ./relay { Relay }

pub data Report { holds: List<Hold>, passes: List<Pass>, drops: List<Drop> }

pub fn Report.of(relay: Relay, until: Int) -> Report {
  // No drop is left out or made up.
  claim every brick in relay.bricks {
    if brick is :dropped(drop) and drop.pass.flight.tick() <= until { result.drops.has(drop) }
  }

  claim every drop in result.drops {
    relay.bricks.has(:dropped(drop)) and drop.pass.flight.tick() <= until
  }

  // Nor is one counted twice.
  claim result.drops.size
    == relay.bricks.count(brick => brick is :dropped(drop) and drop.pass.flight.tick() <= until)

  drops = relay.bricks.filter_map(brick => if brick is :dropped(drop) { some(drop) } else { none })
  Report {
    holds: relay.holds.filter(hold => hold.from <= until),
    passes: relay.passes.filter(pass => pass.flight.tick() <= until),
    drops: drops.filter(drop => drop.pass.flight.tick() <= until),
  }
}

// The bricks that were lost for one cause, between `thrower` and the next mason.
pub data Trouble { thrower: Size, cause: Cause, count: Size }

fn Report.count(self, thrower: Size, cause: Cause) -> Size {
  @drops.count(drop => drop.pass.thrower == thrower and drop.cause == cause)
}

// What went wrong after a thrower let go, with the commonest cause first.
pub fn Report.troubles(self, thrower: Size) -> List<Trouble> {
  claim every trouble in result {
    trouble.thrower == thrower
      and 0
        < trouble.count
        == @drops.count(drop => drop.pass.thrower == thrower and drop.cause == trouble.cause)
  }

  claim every drop in @drops {
    if drop.pass.thrower == thrower {
      any trouble in result { trouble.cause == drop.cause }
    }
  }

  claim every cause: Cause { result.count(trouble => trouble.cause == cause) <= 1 }
  claim every i in 1..result.size { result[i - 1].count >= result[i].count }

  var troubles = Cause.all.map(cause => Trouble { thrower, cause, count: @count(thrower, cause) })
  prove every cause: Cause { troubles.count(trouble => trouble.cause == cause) <= 1 }
  troubles.retain(trouble => trouble.count > 0)
  prove every cause: Cause { troubles.count(trouble => trouble.cause == cause) <= 1 }
  troubles.sort_by(trouble => 0 - Int(trouble.count))
  troubles
}

pub fn Report.lost_by(self, thrower: Size) -> Size {
  @drops.count(drop => drop.pass.thrower == thrower)
}

spec fn losses(drops: [Drop], thrower: Int) -> Int {
  drops.count(drop => drop.pass.thrower == thrower)
}

// The thrower of the link that lost the most bricks. Of equals, it's the one that lost the earliest
// brick.
pub fn Report.worst_link(self) -> Size? {
  claim (result is none) == @drops.is_empty()
  claim if result is some(worst) {
    every drop in @drops { losses(@drops, drop.pass.thrower) <= losses(@drops, worst) }
  }

  var worst = (try @drops.first()).pass.thrower
  for drop in @drops {
    if @lost_by(drop.pass.thrower) > @lost_by(worst) { worst = drop.pass.thrower }
  }

  worst
}
