// The yard's plan, with each aim under its mason's name, so that it suits any layout.
import json { Json }
import ./crew { Worker }
import ./job { Job }
import ./layout { Layout }
import ./mason { Aim, starting_aim }
import ./scaffold { Pace, Plan }

pub data Order { worker: Worker, aim: Aim }
pub data Roster { orders: List<Order>, pace: Pace }
pub Roster is Json

pub fn Roster.starting() -> Roster { Roster.of(Layout.starting(), Job.porch.starting_plan()) }

pub fn Roster.of(layout: Layout, plan: Plan) -> Roster {
  require plan.aims.size == layout.stands.size
  claim never panics

  orders =
    List.filled_by(layout.stands.size, i => Order { worker: layout.thrower(i), aim: plan.aims[i] })
  Roster { orders, pace: plan.pace }
}

pub fn Roster.plan_for(self, layout: Layout) -> Plan {
  Plan { aims: List.filled_by(layout.stands.size, i => @aim_of(layout.thrower(i))), pace: @pace }
}

fn Roster.aim_of(self, worker: Worker) -> Aim {
  @orders.first_where(order => order.worker == worker)?.aim else starting_aim
}

// However a layout is changed, a mason who still throws has the aim that they had, and a newcomer
// has the starting one.
pub proof fn masons_keep_their_aims(
  before: Layout,
  plan: Plan,
  after: Layout,
  from: Size,
  to: Size,
) {
  require plan.aims.size == before.stands.size
    and from < before.stands.size
    and to < after.stands.size

  spec carried = Roster.of(before, plan).plan_for(after)
  claim carried.pace == plan.pace and carried.aims.size == after.stands.size
  claim if before.thrower(from) == after.thrower(to) { carried.aims[to] == plan.aims[from] }
  claim if not before.has(after.thrower(to)) { carried.aims[to] == Aim { angle: 60, strength: 56 } }
}
