// Layouts and their plans, for other tests to use.
import ./crew { Worker }
import ./layout { HungBell, Layout, Stand, Step, Timber }
import ./mason { Aim }
import ./relay { Relay }
import ./scaffold { Plan }
import ./solutions { plan_of }

pub fn layout_of(
  steps: [(Worker, Int, Int)],
  timbers: List<Timber> = [],
  bell: HungBell? = none,
) -> Layout {
  stands = steps.map(((worker, right, up)) => Stand { worker, step: Step { right, up } })
  Layout { stands, timbers, bell }
}

pub fn spire_by_hand() -> Layout {
  layout_of(
    [
      (:wat, 310, 150), (:maud, 260, 220), (:osbert, 250, 270), (:agnes, 280, 240),
      (:hugh, 280, 250),
    ],
    timbers: [
      Timber { x: 135, y: 90, width: 25, height: 175 },
      Timber { x: 920, y: 1035, width: 120, height: 25 },
    ],
    bell: HungBell { x: 1108, y: 1220, period: 24 },
  )
}

pub fn belled() -> Layout {
  layout_of([(:maud, 260, 200), (:osbert, 240, 260), (:hugh, 300, 180)], bell: HungBell {
    x: 340,
    y: 560,
    period: 26,
  })
}

// At the pace 26 and the strength 69, this lays twenty past the bell in 56.38 s.
pub fn belled_plan(osberts_strength: Int = 69, pace: Int = 26) -> Plan {
  plan_of([(68, 71), (74, 77), (68, osberts_strength)], pace)
}

pub fn tallest() -> Layout {
  layout_of([Worker.wat, :maud, :agnes, :osbert, :hugh].map(worker => (worker, 200, 350)))
}

pub fn tallest_plan(osberts_aim: (Int, Int) = (80, 89)) -> Plan {
  plan_of([(79, 95), (80, 91), (80, 89), (80, 89), osberts_aim], 30)
}

// Generated values, which make a layout. Each timber and the bell is put near some thrower, so that
// they often get in the way, and often overlap.
pub data Sketch {
  crew: List<(Worker, Step)>,
  last: Step,
  timbers: List<(u8, Timber)>,
  bell: (u8, HungBell)?,
}

pub fn Sketch.layout(self) -> Layout {
  var stands = List<Stand>()
  for (worker, step) in @crew {
    if worker is :hob | :hugh or stands.any(stand => stand.worker == worker) { continue }
    stands.push(Stand { worker, step })
  }

  stands.push(Stand { worker: :hugh, step: @last })
  posts = Layout { stands }.posts()[..stands.size]
  timbers = @timbers[..min(@timbers.size, 3)].map(((mason, timber)) => {
    near = posts[Int(mason) % posts.size]
    Timber { ..timber, x: near.x + timber.x % 400, y: near.y + timber.y % 600 }
  })

  bell = @bell.map(((mason, hung)) => {
    near = posts[Int(mason) % posts.size]
    HungBell { ..hung, x: near.x + hung.x % 400, y: near.y + hung.y % 600 }
  })

  Layout { stands, timbers, bell }
}

// An aim whose top is a little above the next mason's hands, which often delivers.
pub fn rough_aim(step: Step) -> Aim {
  (run, rise) = (F64(step.right - 80), F64(step.up + 30))
  angle = (2.0 * rise).atan2(run).to_degrees().round().to_int_clamped(50, 85)
  strength = (19.6 * rise).sqrt() / F64(angle).to_radians().sin()
  Aim { angle, strength: strength.round().to_int_clamped(30, 100) }
}

// This also checks that the load ends.
pub fn played_on(layout: Layout, plan: Plan) -> Relay {
  var relay = Relay(layout.scaffold(), plan)
  relay.run_to(6000)
  expect relay.is_over()
  relay
}
