// A three-star plan for each job, for other tests to use.
import ./job { Job }
import ./mason { Aim }
import ./relay { Relay }
import ./scaffold { Pace, Plan }

pub fn plan_of(aims: [(Int, Int)], pace: Pace) -> Plan {
  Plan { aims: aims.map(((angle, strength)) => Aim { angle, strength }), pace }
}

pub fn solution(job: Job) -> Plan {
  match job {
    :porch => plan_of([(68, 73), (67, 72)], 18)
    :nave => plan_of([(60, 78), (72, 75), (69, 79)], 24)
    :transept => plan_of([(67, 76), (68, 66), (70, 83)], 17)
    :belfry => plan_of([(67, 75), (64, 68), (64, 84), (69, 71)], 20)
    :spire => plan_of([(69, 68), (68, 76), (72, 77), (69, 76), (68, 77)], 24)
  }
}

// The longest load takes under a minute and a half, so this also checks that each one ends.
pub fn played(job: Job, plan: Plan) -> Relay {
  var relay = Relay(job.scaffold(), plan)
  relay.run_to(5000)
  expect relay.is_over()
  relay
}
