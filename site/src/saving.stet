// What the browser keeps between visits. Each thing has a slot of its own, so that damage to one
// loses no other, and nothing but a job ever writes to the jobs' plans and stars.
import json { Json }
import storage
import ./rules/challenge { Challenge, MortarSeconds }
import ./rules/challenge_progress { ChallengeProgress, read_challenge_progress }
import ./rules/job_progress { JobProgress, read_job_progress }
import ./rules/layout { Layout }
import ./rules/record { Design, Record }
import ./rules/roster { Roster }
import ./rules/scaffold { Plan }
import ./rules/score { Score }
import ./rules/site { Site }

type Tab = jobs | yard | challenge
Tab is Json

live last_tab = storage.slot("bricks-up-the-scaffold-tab", Tab.jobs)

live job_progress =
  storage.slot("bricks-up-the-scaffold", JobProgress(), from_text: read_job_progress)

live yard_layout = storage.slot("bricks-up-the-scaffold-layout", Layout.starting())
live yard_roster = storage.slot("bricks-up-the-scaffold-roster", Roster.starting())
live yard_record = storage.slot<Design?>("bricks-up-the-scaffold-record", none)
live yard_mortar = storage.slot<MortarSeconds?>("bricks-up-the-scaffold-mortar", none)

live challenge_progress = storage.slot(
  "bricks-up-the-scaffold-challenge",
  ChallengeProgress(),
  from_text: read_challenge_progress,
)

pub live yard = Site.yard(@yard_layout.value)
pub live record = Record.of(@yard_record.value)

// This is for the challenges that the player sends. One that they've opened has its own.
pub live mortar_seconds = @yard_mortar.value

// The challenge last opened. Its design is taken out first, so that the maker's load isn't played
// again at each change of aim.
live kept_design = @challenge_progress.value.design
live kept_record = Record.of(@kept_design)
pub live kept_challenge = @kept_record.map(record => @challenge_progress.value.challenge(record))

pub fn last_site() -> Site {
  last_job = Site.job(@job_progress.value.job)
  match @last_tab.value {
    :jobs => last_job
    :yard => @yard
    :challenge => :challenge(@kept_challenge else return last_job)
  }
}

pub fn keep_site(site: Site) {
  match site {
    :job(job) => {
      @job_progress.change(it => it.keep_job(job))
      @last_tab.set(:jobs)
    }
    :yard(_) => @last_tab.set(:yard)
    :challenge(_) => @last_tab.set(:challenge)
  }
}

pub fn keep_mortar_seconds(seconds: MortarSeconds?) { @yard_mortar.set(seconds) }

pub fn keep_challenge(challenge: Challenge) { @challenge_progress.change(it => it.open(challenge)) }

// This is for a challenge that the tab is already showing. Another tab may have opened a different
// one since, and so dropped from the save a plan that the player can still see.
pub fn keep_challenge_on_show(challenge: Challenge, shown: Plan) {
  @challenge_progress.change(it => {
    it.open(challenge)
    it.restore_plan(challenge, shown)
  })
}

pub fn plan_for(site: Site) -> Plan {
  match site {
    :job(job) => @job_progress.value.plan_for(job)
    :yard(layout) => @yard_roster.value.plan_for(layout)
    :challenge(challenge) => @challenge_progress.value.plan_for(challenge)
  }
}

// The yard's layout is saved with its plan, so that both come from the same tab.
pub fn keep_plan(site: Site, plan: Plan) {
  match site {
    :job(job) => @job_progress.change(it => it.keep_plan(job, plan))
    :yard(layout) => {
      @yard_layout.set(layout)
      @yard_roster.set(Roster.of(layout, plan))
    }
    :challenge(challenge) => @challenge_progress.change(it => it.keep_plan(challenge, plan))
  }
}

pub fn best_on(site: Site) -> Score? {
  match site {
    :job(job) => @job_progress.value.best_on(job)
    :yard(_) => none
    :challenge(challenge) => @challenge_progress.value.best_on(challenge)
  }
}

pub fn stars_on(site: Site) -> Int { site.stars(best_on(site) else return 0) else 0 }

pub fn keep_score(site: Site, plan: Plan, score: Score) {
  match site {
    :job(job) => @job_progress.change(it => it.keep_score(job, score))
    :yard(layout) => {
      made = Record.of(Design { layout, plan }) else return
      @yard_record.change(it => if made.replaces(Record.of(it)) { it = made.design })
    }
    :challenge(challenge) => @challenge_progress.change(it => it.keep_score(challenge, score))
  }
}
