// What the browser keeps between visits. Each thing has a slot of its own, so that damage to one
// loses no other, and nothing but a job ever writes to the jobs' plans and stars.
import json { Json }
import storage
import ./rules/layout { Layout }
import ./rules/progress { Progress, read_progress }
import ./rules/record { Design, Record }
import ./rules/roster { Roster }
import ./rules/scaffold { Plan }
import ./rules/score { Score }
import ./rules/site { Site }

type Tab = jobs | yard
Tab is Json

live progress = storage.slot("bricks-up-the-scaffold", Progress(), from_text: read_progress)
live last_tab = storage.slot("bricks-up-the-scaffold-tab", Tab.jobs)
live layout = storage.slot("bricks-up-the-scaffold-layout", Layout.starting())
live roster = storage.slot("bricks-up-the-scaffold-roster", Roster.starting())
live design = storage.slot<Design?>("bricks-up-the-scaffold-record", none)

pub live yard = Site.yard(@layout.value)
pub live record = Record.of(@design.value)

pub fn last_site() -> Site {
  match @last_tab.value {
    :jobs => :job(@progress.value.job)
    :yard => @yard
  }
}

pub fn keep_site(site: Site) {
  match site {
    :job(job) => {
      @progress.change(it => it.keep_job(job))
      @last_tab.set(:jobs)
    }
    :yard(_) => @last_tab.set(:yard)
  }
}

pub fn plan_for(site: Site) -> Plan {
  match site {
    :job(job) => @progress.value.plan_for(job)
    :yard(layout) => @roster.value.plan_for(layout)
  }
}

// The yard's layout is saved with its plan, so that both come from the same tab.
pub fn keep_plan(site: Site, plan: Plan) {
  match site {
    :job(job) => @progress.change(it => it.keep_plan(job, plan))
    :yard(layout) => {
      @layout.set(layout)
      @roster.set(Roster.of(layout, plan))
    }
  }
}

pub fn best_on(site: Site) -> Score? {
  match site {
    :job(job) => @progress.value.best_on(job)
    :yard(_) => none
  }
}

pub fn stars_on(site: Site) -> Int { site.stars(best_on(site) else return 0) else 0 }

pub fn keep_score(site: Site, plan: Plan, score: Score) {
  match site {
    :job(job) => @progress.change(it => it.record(job, score))
    :yard(layout) => {
      made = Record.of(Design { layout, plan }) else return
      @design.change(it => if made.replaces(Record.of(it)) { it = made.design })
    }
  }
}
