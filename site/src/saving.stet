// What the browser keeps between visits. Each thing has a slot of its own, so that damage to one
// loses no other, and nothing but a job ever writes to the jobs' plans and stars.
import json { Json }
import storage
import ./rules/challenge { Challenge, MortarSeconds }
import ./rules/challenge_progress { ChallengeProgress, read_challenge_progress }
import ./rules/job_progress { JobProgress, read_job_progress }
import ./rules/layout { Layout }
import ./rules/record { Design, Record }
import ./rules/roster { Roster }
import ./rules/scaffold { Plan }
import ./rules/score { Score }
import ./rules/site { Site }

type Tab = jobs | yard | challenge
Tab is Json

live progress = storage.slot("bricks-up-the-scaffold", JobProgress(), from_text: read_job_progress)
live last_tab = storage.slot("bricks-up-the-scaffold-tab", Tab.jobs)
live layout = storage.slot("bricks-up-the-scaffold-layout", Layout.starting())
live roster = storage.slot("bricks-up-the-scaffold-roster", Roster.starting())
live design = storage.slot<Design?>("bricks-up-the-scaffold-record", none)
live mortar = storage.slot<MortarSeconds?>("bricks-up-the-scaffold-mortar", none)

live attempt = storage.slot(
  "bricks-up-the-scaffold-challenge",
  ChallengeProgress(),
  from_text: read_challenge_progress,
)

pub live yard = Site.yard(@layout.value)
pub live record = Record.of(@design.value)

// This is for the challenges that the player sends. One that they've opened has its own.
pub live mortar_seconds = @mortar.value

// The design is taken out first, so that its load isn't played again at each change of aim.
live challenge_design = @attempt.value.design
live challenge_record = Record.of(@challenge_design)

pub live kept_challenge =
  @challenge_record.map(record => Site.challenge(@attempt.value.challenge(record)))

pub fn last_site() -> Site {
  last_job = Site.job(@progress.value.job)
  match @last_tab.value {
    :jobs => last_job
    :yard => @yard
    :challenge => @kept_challenge else last_job
  }
}

pub fn keep_site(site: Site) {
  match site {
    :job(job) => {
      @progress.change(it => it.keep_job(job))
      @last_tab.set(:jobs)
    }
    :yard(_) => @last_tab.set(:yard)
    :challenge(_) => @last_tab.set(:challenge)
  }
}

pub fn keep_mortar_seconds(seconds: MortarSeconds?) { @mortar.set(seconds) }

// `shown` is this tab's plan, if it's on that challenge already.
pub fn keep_challenge(challenge: Challenge, shown: Plan?) {
  @attempt.change(it => {
    it.open(challenge.record.design, challenge.mortar_seconds)
    if shown is some(plan) { it.restore_plan(challenge.record.design, plan) }
  })

  @last_tab.set(:challenge)
}

pub fn plan_for(site: Site) -> Plan {
  match site {
    :job(job) => @progress.value.plan_for(job)
    :yard(layout) => @roster.value.plan_for(layout)
    :challenge(challenge) => @attempt.value.plan_for(challenge.record.design)
  }
}

// The yard's layout is saved with its plan, so that both come from the same tab.
pub fn keep_plan(site: Site, plan: Plan) {
  match site {
    :job(job) => @progress.change(it => it.keep_plan(job, plan))
    :yard(layout) => {
      @layout.set(layout)
      @roster.set(Roster.of(layout, plan))
    }
    :challenge(challenge) => @attempt.change(it => it.keep_plan(challenge.record.design, plan))
  }
}

pub fn best_on(site: Site) -> Score? {
  match site {
    :job(job) => @progress.value.best_on(job)
    :yard(_) => none
    :challenge(challenge) => @attempt.value.best_on(challenge.record.design)
  }
}

pub fn stars_on(site: Site) -> Int { site.stars(best_on(site) else return 0) else 0 }

pub fn keep_score(site: Site, plan: Plan, score: Score) {
  match site {
    :job(job) => @progress.change(it => it.keep_score(job, score))
    :yard(layout) => {
      made = Record.of(Design { layout, plan }) else return
      @design.change(it => if made.replaces(Record.of(it)) { it = made.design })
    }
    :challenge(challenge) => @attempt.change(it => it.keep_score(challenge.record.design, score))
  }
}
