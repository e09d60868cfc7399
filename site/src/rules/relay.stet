// A load of twenty bricks going up a scaffold, a tick at a time.
import ./arc { Point, ticks_per_second }
import ./brick { Brick, Drop, Hold, Pass, Tally }
import ./cause { Hands }
import ./flight { Flight }
import ./laws { brick_obeys, hands_at, has_left, is_free, mason_obeys }
import ./mason { load_size }
import ./scaffold { Plan, Scaffold }

pub const laying_ticks = 25

// `holds` and `passes` are the load's history. A pass is added once it has ended.
pub type Relay {
  pub readonly scaffold: Scaffold,
  pub readonly plan: Plan,
  pub readonly now: Int = 0,
  pub readonly bricks: List<Brick>,
  pub readonly throws: List<Int>,
  pub readonly holds: List<Hold> = [],
  pub readonly passes: List<Pass> = [],
  pub readonly turning_until: List<Int>,
  pub readonly next_lift: Int = 0,
}
  claim @bricks.size == load_size
  // No mason ever holds two bricks.
  claim every i, one in @bricks {
    every j, other in @bricks {
      if one is :held(a) and other is :held(b) and i != j { a.mason != b.mason }
    }
  }
  claim @plan.aims.size + 1 == @scaffold.masons.size == @throws.size == @turning_until.size
  // A mason tires from the bricks that they've thrown, and from no others.
  claim every mason in 0..@scaffold.masons.size - 1 {
    @throws[mason] == @bricks.count(brick => has_left(brick, mason))
  }
  // A brick in the air is still flying, and is aimed at the hands of the next mason in the chain.
  claim every brick in @bricks {
    if brick is :airborne(pass) {
      pass.flight.outcome == :flying
        and pass.thrower + 1 < @scaffold.masons.size
        and pass.flight.throw.grasp == @scaffold.masons[pass.thrower + 1].grasp()
    }
  }
  // Whatever is done to a load, it keeps its plan, and a brick that's laid or dropped stays so.
  claim every method { keeps_its_past(old self, self) }

spec fn keeps_its_past(before: Relay, after: Relay) -> Bool {
  identical(after.scaffold, before.scaffold)
    and identical(after.plan, before.plan)
    and every i in 0..load_size {
      if before.bricks[i] is :laid | :dropped(_) { identical(after.bricks[i], before.bricks[i]) }
    }
}

pub fn Relay.new(scaffold: Scaffold, plan: Plan) -> Relay {
  require plan.fits(scaffold)
  claim identical(result.scaffold, scaffold) and identical(result.plan, plan)
  claim every brick in result.bricks { brick is :waiting }
  claim result.now == 0 and result.next_lift == 0
  claim every mason in 0..scaffold.masons.size { is_free(result, mason, 0) }

  zeros = List.filled(scaffold.masons.size, 0)
  bricks = List.filled(load_size, Brick.waiting)
  Relay { scaffold, plan, bricks, throws: zeros, turning_until: zeros }
}

pub fn Relay.tally(self) -> Tally {
  claim result.waiting + result.held + result.airborne + result.laid + result.dropped == 20

  Tally.of(@bricks)
}

pub fn Relay.is_over(self) -> Bool {
  claim result == (@tally().laid + @tally().dropped == 20)

  @bricks.all(brick => brick is :laid | :dropped(_))
}

pub fn Relay.hands(self, mason: Int) -> Hands {
  claim result == hands_at(self, mason, @now)

  if @bricks.any(brick => brick.is_held_by(mason)) { return :full }
  if @now < @turning_until[mason] { :turning } else { :free }
}

pub fn Relay.step(edit self) {
  claim @now == old @now + 1
  claim identical(@scaffold, old @scaffold) and identical(@plan, old @plan)
  claim every i in 0..load_size { brick_obeys(old self, self, i) }
  claim every mason in 0..@scaffold.masons.size { mason_obeys(old self, self, mason) }

  @now += 1
  for index in 0..load_size {
    // A mason's hands change at most once in a tick, by letting go or by taking a brick.
    invariant every mason: Int {
      match (hands_at(old self, mason, @now), hands_at(self, mason, @now)) {
        (:full, :turning) => true
        (:free, :full) => any i in 0..index { @bricks[i].is_held_by(mason) }
        (before, after) => before == after
      }
    }

    invariant every mason in 0..@scaffold.masons.size { mason_obeys(old self, self, mason) }

    // The bricks so far have moved as they should, and the rest haven't moved yet.
    invariant every i in 0..index { brick_obeys(old self, self, i) }
    invariant every i in index..load_size { identical(@bricks[i], (old @bricks)[i]) }

    @move(index)
  }
}

// Steps to the given tick, or to the end of the load if that comes first.
pub fn Relay.run_to(edit self, tick: Int = Int.max_value()) {
  claim @now >= tick or @is_over()
  claim old @now <= @now <= max(old @now, tick)

  while @now < tick and not @is_over() { @step() }
}

pub fn played_out(scaffold: Scaffold, plan: Plan) -> Relay {
  var relay = Relay(scaffold, plan)
  relay.run_to()
  relay
}

fn Relay.move(edit self, index: Size) {
  require index < load_size
  claim @now == old @now and identical(@scaffold, old @scaffold) and identical(@plan, old @plan)
  claim brick_obeys(old self, self, index)
  claim every i in 0..load_size { i == index or identical(@bricks[i], (old @bricks)[i]) }
  claim every mason in 0..@scaffold.masons.size { mason_obeys(old self, self, mason) }
  claim every mason: Int {
    match (hands_at(old self, mason, @now), hands_at(self, mason, @now)) {
      (:full, :turning) => (old @bricks)[index].is_held_by(mason)
      (:free, :full) => @bricks[index].is_held_by(mason)
      (before, after) => before == after
    }
  }

  match @bricks[index] {
    :waiting => if @now >= @next_lift and @hands(0) == :free { @lift(index) }
    :held(hold) => if @now >= hold.let_go { @let_go(index, hold.mason) }
    :airborne(pass) => @fly(index, pass)
    :laid | :dropped(_) => return
  }
}

fn Relay.lift(edit self, index: Size) {
  proved require index < load_size and @bricks[index] is :waiting
  proved require is_free(self, 0, @now)

  @take_hold(index, 0, none)
  @next_lift = @now + @plan.pace * ticks_per_second / 10
}

spec fn is_coming_to(brick: Brick, mason: Int) -> Bool {
  if brick is :airborne(pass) {
    mason == pass.thrower + 1
  } else {
    brick is :waiting and mason == 0
  }
}

// The mason turns around, winds up or lays the brick, lets go, and turns back.
fn Relay.take_hold(edit self, index: Size, mason: Size, caught_at: Point?) {
  proved require index < load_size and is_coming_to(@bricks[index], mason)
  proved require is_free(self, mason, @now)

  turn = @scaffold.masons[mason].turn_ticks
  work = if mason == @scaffold.throwers() {
    laying_ticks
  } else {
    @plan.aims[mason].wind_up_ticks()
  }

  let_go = @now + turn + work
  hold = Hold { mason, brick: index, from: @now, let_go, free_at: let_go + turn, caught_at }
  @bricks[index] = :held(hold)
  @holds.push(hold)
}

fn Relay.let_go(edit self, index: Size, mason: Size) {
  proved require index < load_size and @bricks[index].is_held_by(mason)
  claim @turning_until[mason] == @now + @scaffold.masons[mason].turn_ticks

  @turning_until[mason] = @now + @scaffold.masons[mason].turn_ticks
  if mason == @scaffold.throwers() {
    @bricks[index] = :laid
    return
  }

  throw = @scaffold.throw(mason, @plan.aims[mason], earlier_throws: @throws[mason], tick: @now)
  @bricks[index] = :airborne(Pass { brick: index, thrower: mason, flight: Flight(throw) })
  @throws[mason] += 1
}

fn Relay.fly(edit self, index: Size, pass: Pass) {
  proved require index < load_size and identical(@bricks[index], :airborne(pass))

  var next = copy pass
  next.flight.advance(@hands(pass.catcher()))
  if next.flight.outcome != :flying { @passes.push(next) }
  match next.flight.outcome {
    :flying => @bricks[index] = :airborne(next)
    :caught => @take_hold(index, pass.catcher(), next.flight.position())
    :dropped(cause) => @bricks[index] = :dropped(Drop(next, cause))
  }
}
