import ../fixtures/challenges { challenge_of }
import ../fixtures/layouts { belled, belled_plan }
import ../fixtures/plans { plan_of }
import ../fixtures/saves { junk }

const start = plan_of([(60, 56), (60, 56), (60, 56)], 24)
const own_plan = plan_of([(31, 32), (33, 34), (35, 36)], 37)
const own_best = Score { laid: 13, ticks: 2500 }

// Each strength makes a different challenge, with 60 s.
fn made_with(strength: Int) -> Challenge {
  challenge_of(belled(), belled_plan(osberts_strength: strength), seconds: 60)
}

fn tried() -> ChallengeProgress {
  var progress = ChallengeProgress()
  progress.open(made_with(69))
  progress.keep_plan(made_with(69), own_plan)
  progress.keep_score(made_with(69), own_best)
  progress
}

test "the same challenge keeps the plan and the best, and another starts afresh" {
  var progress = tried()
  progress.open(made_with(69))
  expect progress == tried()
  progress.open(made_with(70))
  expect progress.plan_for(made_with(70)) == start and progress.best_on(made_with(70)) is none
}

test "damage to the player's plan or best loses only that" {
  text = json.encode(tried())
  expect read_challenge_progress(text) == tried()
  bad = each(junk)
  expect read_challenge_progress(text.replace(`"pace":37`, `"pace":` + bad))
    == ChallengeProgress { ..tried(), plan: none }
  expect read_challenge_progress(text.replace(`"laid":13`, `"laid":` + bad))
    == ChallengeProgress { ..tried(), best: none }
  expect ChallengeProgress { ..tried(), plan: plan_of([(31, 32)], 37) }.plan_for(made_with(69))
    == start
}

test "a time that's damaged, or too early to be met, gives way to the record's" {
  bad = each(junk + ["121", "56"])
  text = json.encode(tried()).replace(`"mortar_seconds":60`, `"mortar_seconds":` + bad)
  damaged = read_challenge_progress(text) else panic("it wasn't read")
  record = made_with(69).record
  expect damaged.design == record.design
  expect tried().challenge(record).mortar_tick() == 3000
    and damaged.challenge(record).mortar_tick() == 2819
  expect damaged.plan == own_plan and damaged.best == own_best
}
