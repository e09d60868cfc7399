// A second, plain version of a load, written from README.md. It goes a mason at a time where the
// relay goes a tick at a time, and takes only the jobs' numbers and the bell's path from the rules.
// So it also checks what the claims share with the code, and the history that the chart draws.
import ../advice { advice }
import ../fixtures/layouts { Sketch, layout_of, rough_aim }
import ../fixtures/plans { plan_of, played, solution }
import ./arc { Point }
import ./cause { Cause }
import ./crew { Post }
import ./job { Job }
import ./layout { HungBell, Timber }
import ./mason { Aim }
import ./obstacle { Obstacle }
import ./relay { Relay }
import ./scaffold { Pace, Plan }

// A mason had a brick from the tick `from`.
data Spell { mason: Int, brick: Int, from: Int, let_go: Int, free_at: Int }

// A throw ended at the tick `at`, with no cause if it was caught.
data Ending { thrower: Int, brick: Int, at: Int, cause: Cause? }

data History { spells: List<Spell> = [], endings: List<Ending> = [] }

// Lengths are in micrometers, and are measured from the catcher's hands.
data Instant {
  tick: Int,
  x: Int,
  y: Int,
  is_rising: Bool,
  is_near: Bool,
  is_slow: Bool,
  hit: Cause?,
}

const cm = 10_000

// A brick that touches both has hit the bell, which is higher in the table.
fn hit_at(obstacles: [Obstacle], x: Int, y: Int, tick: Int) -> Cause? {
  var hit: Cause? = none
  for obstacle in obstacles {
    match obstacle {
      :beam(beam) => {
        (near_x, near_y) = (x.clamp(beam.low.x, beam.high.x), y.clamp(beam.low.y, beam.high.y))
        if max((x - near_x).abs(), (y - near_y).abs()) <= 12 * cm { hit = :struck_beam }
      }
      :bell(bell) => {
        Point { x: bell_x, y: bell_y } = bell.center(tick)
        if is_within(x - bell_x, y - bell_y, bell.radius + 12 * cm) { return :struck_bell }
      }
    }
  }

  hit
}

fn is_within(x: Int, y: Int, limit: Int) -> Bool { x * x + y * y <= limit * limit }

// Three seconds of a throw, as if nothing stopped it. The first instant is the one of letting go.
fn path(
  from: Post,
  to: Post,
  aim: Aim,
  throws: Int,
  tick: Int,
  obstacles: [Obstacle],
) -> List<Instant> {
  (speed, angle) = (F64(aim.strength) * 2000.0, F64(aim.angle).to_radians())
  left = 1000 - from.worker.tiring * throws
  across = (speed * angle.cos()).round().to_int_clamped() * left / 1000
  var up = (speed * angle.sin()).round().to_int_clamped() * left / 1000
  var x = (from.x + 40) * cm, y = (from.y + 125) * cm, instants = List<Instant>()
  for age in 0..150 {
    (right, above) = (x - (to.x - 40) * cm, y - (to.y + 125) * cm)
    instants.push(Instant {
      tick: tick + age,
      x: right,
      y: above,
      is_rising: up > 0,
      is_near: is_within(right, above, to.worker.reach * cm),
      is_slow: is_within(across, up, to.worker.top_speed * 2000),
      hit: hit_at(obstacles, x, y, tick + age),
    })

    x += across
    y += up - 1960
    up -= 3920
  }

  instants
}

fn is_good(instant: Instant) -> Bool { instant.is_near and instant.is_slow and instant.hit is none }

fn is_on_target(thrown: [Instant]) -> Bool {
  thrown.first_where(m => is_good(m) or m.hit is not none) is some(m) and is_good(m)
}

// When a throw ends, and why it was dropped if it was. `busy` is the catcher's last brick.
fn fate(
  thrown: [Instant],
  was_on_target: Bool,
  is_worn_out: Bool,
  reach: Int,
  busy: Spell?,
) -> (Int, Cause?) {
  end = thrown.find_where(
    m => m.hit is not none or m.x > reach or (m.y < -reach and not m.is_rising)
  ) else panic("it's still in the air")
  (flown, tick) = (thrown[..end + 1], thrown[end].tick)
  if flown.first_where(m => is_good(m) and m.tick >= (busy?.free_at else 0)) is some(instant) {
    return (instant.tick, none)
  }

  if flown.last_where(is_good) is some(chance) {
    return (tick, if chance.tick < (busy?.let_go else 0) { :hands_full } else { :turning })
  }

  if thrown[end].hit == :struck_bell { return (tick, :struck_bell) }
  if is_worn_out { return (tick, :tired) }
  if thrown[end].hit == :struck_beam { return (tick, :struck_beam) }
  if flown.any(m => m.is_near) { return (tick, :too_fast) }
  if was_on_target { return (tick, :tired) }

  if flown.first_where(m => m.x >= 0) is some(passing) {
    return (tick, if passing.y > 0 { :over } else { :low })
  }

  (tick, if thrown.all(m => m.y < -reach) { :low } else { :short })
}

fn spell(posts: [Post], plan: Plan, mason: Int, brick: Int, from: Int) -> Spell {
  turn = posts[mason].worker.turn_ticks
  work = if mason < plan.aims.size { plan.aims[mason].strength - 25 } else { 25 }
  Spell { mason, brick, from, let_go: from + turn + work, free_at: from + 2 * turn + work }
}

fn modeled(posts: [Post], obstacles: [Obstacle], plan: Plan) -> History {
  beams = obstacles.filter(obstacle => obstacle is :beam(_))
  var history = History {}, due = 1
  for brick in 0..20 {
    lifted = spell(posts, plan, 0, brick, due)
    due = max(due + 5 * plan.pace, lifted.free_at)
    history.spells.push(lifted)
  }

  for thrower, aim in plan.aims {
    (from, to) = (posts[thrower], posts[thrower + 1])
    on_target =
      List.filled_by(20, throws => is_on_target(path(from, to, aim, throws, 0, beams)[1..]))
    var busy: Spell? = none
    for throws, held in history.spells.filter(held => held.mason == thrower) {
      thrown = path(from, to, aim, throws, held.let_go, obstacles)
      was_on_target = on_target[..throws].has(true)
      is_worn_out = was_on_target and not on_target[throws..].has(true)
      (at, cause) = fate(thrown[1..], was_on_target, is_worn_out, to.worker.reach * cm, busy)
      history.endings.push(Ending { thrower, brick: held.brick, at, cause })
      if cause is not none { continue }
      caught = spell(posts, plan, thrower + 1, held.brick, at)
      busy = caught
      history.spells.push(caught)
    }
  }

  history
}

fn recorded(relay: Relay) -> History {
  spells = relay.holds.map(hold => Spell {
    mason: hold.mason,
    brick: hold.brick,
    from: hold.from,
    let_go: hold.let_go,
    free_at: hold.free_at,
  })

  endings = relay.passes.map(pass => Ending {
    thrower: pass.thrower,
    brick: pass.brick,
    at: pass.flight.tick(),
    cause: if pass.flight.outcome is :dropped(cause) { some(cause) } else { none },
  })

  History { spells: spells.sorted_by(it => it.mason), endings: endings.sorted_by(it => it.thrower) }
}

// Expects the relay and the model to agree, and returns the causes that the load had.
fn compare(job: Job, plan: Plan) -> List<Cause> {
  compare_load(played(job.scaffold(), plan), job.posts())
}

fn compare_load(relay: Relay, posts: [Post]) -> List<Cause> {
  model = modeled(posts, relay.scaffold.obstacles, relay.plan)
  expect recorded(relay) == model
  for i, brick in relay.bricks {
    last = model.endings.last_where(ending => ending.brick == i) else panic("it was never thrown")
    expect last.cause == if brick is :dropped(drop) { some(drop.cause) } else { none }
  }

  model.endings.filter_map(ending => ending.cause)
}

// The aims are near a winning plan's, so that most bricks get far enough for things to go wrong.
type Nudge = Int where -6 <= it <= 6

test "any load goes as the plain version says" (
  job: Job,
  pace: Pace,
  nudges: List<(u8, Nudge, Nudge)>,
  wild: (u8, Aim)?,
) {
  set_time_limit(120s)
  winning = solution(job).aims
  var aims = copy winning
  for (mason, steeper, harder) in nudges {
    i = Int(mason) % aims.size
    aims[i] = Aim { angle: winning[i].angle + steeper, strength: winning[i].strength + harder }
  }

  if wild is some((mason, aim)) { aims[Int(mason) % aims.size] = aim }
  _ = compare(job, Plan { aims, pace })
}

test "loads with every cause between them go as the plain version says" {
  set_time_limit(120s)
  var seen = List<Cause>()
  for job in Job.all {
    for pace in [15, 18, 25] { seen.append(compare(job, Plan { ..solution(job), pace })) }
    for (steeper, harder) in [(0, -4), (0, 14), (-12, 6), (12, 0), (0, -20)] {
      var aims = copy solution(job).aims
      aims[1] = Aim { angle: aims[1].angle + steeper, strength: aims[1].strength + harder }
      seen.append(compare(job, Plan { aims, pace: 30 }))
    }
  }

  expect Cause.all.filter(cause => not seen.has(cause)) == []
}

test "any load on any layout goes as the plain version says" (
  sketch: Sketch,
  pace: Pace,
  wild: (u8, Aim)?,
) {
  set_time_limit(120s)
  layout = sketch.layout()
  var aims = layout.stands.map(stand => rough_aim(stand.step))
  if wild is some((mason, aim)) { aims[Int(mason) % aims.size] = aim }
  _ = compare_load(played(layout.scaffold(), Plan { aims, pace }), layout.posts())
}

test "a brick that meets a timber and the bell in the same tick has hit the bell" {
  // Both cover Hob's hands. He lets go of every brick just as the bell passes the middle.
  layout = layout_of(
    [(:hugh, 280, 220)],
    timbers: [Timber { x: 0, y: 100, width: 100, height: 100 }],
    bell: HungBell { x: 45, y: 135, period: 24 },
  )

  relay = played(layout.scaffold(), plan_of([(70, 74)], 24))
  expect compare_load(relay, layout.posts()) == List.filled(20, Cause.struck_bell)
}

// The tick at which the twentieth brick is laid, if it is.
fn twenty_laid_at(job: Job, plan: Plan) -> Int? {
  history = modeled(job.posts(), job.scaffold().obstacles, plan)
  history.spells.filter(held => held.mason == plan.aims.size).get(19)?.let_go
}

type Touch = Int where -2 <= it <= 2

test "less time is advised just when a load is late, and a faster pace lays twenty sooner" (
  job: Job,
  slower: Size,
  touches: List<(u8, Touch, Touch)>,
) {
  set_time_limit(120s)
  winning = solution(job)
  var aims = copy winning.aims
  for (mason, steeper, harder) in touches {
    i = Int(mason) % aims.size
    aims[i] = Aim {
      angle: winning.aims[i].angle + steeper,
      strength: winning.aims[i].strength + harder,
    }
  }

  // The advice changes near the fastest pace that lays twenty.
  paces = List.filled_by(26, i => 15 + i)
  from = paces.first_where(pace => twenty_laid_at(job, Plan { aims, pace }) is not none)
  plan = Plan { aims, pace: min(40, (from else 15) + slower % 8) }
  said = advice(:job(job), played(job.scaffold(), plan))
  ticks = twenty_laid_at(job, plan)
  is_late = ticks is some(tick) and tick > job.mortar_seconds * 50
  can_be_sooner = paces[..plan.pace - 15].any(pace => {
    twenty_laid_at(job, Plan { aims, pace }) is some(sooner) and sooner < (ticks else 0)
  })

  expect said.contains("less time") == (is_late and can_be_sooner)
  expect said.contains("a faster pace won't help") == (is_late and not can_be_sooner)
}

test "a steeper throw is advised just when the first brick that's too fast is never slow enough" {
  set_time_limit(120s)
  job = each(Job.all)
  (posts, obstacles) = (job.posts(), job.scaffold().obstacles)
  thrower = each(0, posts.size - 2)
  for angle in 45..=84 by 3 {
    for strength in 66..=96 by 3 {
      var aims = copy solution(job).aims
      aims[thrower] = Aim { angle, strength }
      plan = Plan { ..solution(job), aims }
      said = advice(:job(job), played(job.scaffold(), plan))
      if not said.contains("too fast") { continue }

      endings = modeled(posts, obstacles, plan).endings.filter(it => it.thrower == thrower)
      throws = endings.find_where(it => it.cause == :too_fast) else panic("none was too fast")
      thrown = path(posts[thrower], posts[thrower + 1], aims[thrower], throws, 0, [])
      is_ever_slow = thrown.any(instant => instant.is_slow)
      expect said.contains("steep") == not is_ever_slow
      expect said.contains("Bring the top of the arc into the ring") == is_ever_slow
    }
  }
}
