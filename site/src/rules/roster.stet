// The yard's plan, with each aim under its mason's name, so that it suits any layout.
import json { Json }
import ./crew { Worker }
import ./job { Job }
import ./layout { Layout }
import ./mason { Aim, starting_aim }
import ./scaffold { Pace, Plan }

pub data Order { worker: Worker, aim: Aim }
pub data Roster { orders: List<Order>, pace: Pace }
pub Roster is Json

pub fn Roster.starting() -> Roster { Roster.of(Layout.starting(), Job.porch.starting_plan()) }

pub fn Roster.of(layout: Layout, plan: Plan) -> Roster {
  orders =
    List.filled_by(layout.stands.size, i => Order { worker: layout.thrower(i), aim: plan.aims[i] })
  Roster { orders, pace: plan.pace }
}

pub fn Roster.plan_for(self, layout: Layout) -> Plan {
  Plan { aims: List.filled_by(layout.stands.size, i => @aim_of(layout.thrower(i))), pace: @pace }
}

fn Roster.aim_of(self, worker: Worker) -> Aim {
  @orders.first_where(order => order.worker == worker)?.aim else starting_aim
}
