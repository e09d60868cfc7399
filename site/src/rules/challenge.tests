import ./layouts { belled, belled_plan }
import ./saves { junk }
import ./solutions { plan_of }

const start = plan_of([(60, 56), (60, 56), (60, 56)], 24)
const own_plan = plan_of([(31, 32), (33, 34), (35, 36)], 37)
const own_best = Score { laid: 13, ticks: 2500 }

fn design(strength: Int) -> Design {
  Design { layout: belled(), plan: belled_plan(osberts_strength: strength) }
}

fn played() -> Challenge {
  var challenge = Challenge()
  challenge.open(design(69))
  challenge.keep_plan(design(69), own_plan)
  challenge.record(design(69), own_best)
  challenge
}

test "the same challenge keeps the plan and the best, and another starts afresh" {
  var challenge = played()
  challenge.open(design(69))
  expect challenge == played()
  challenge.open(design(70))
  expect challenge.plan_for(design(70)) == start and challenge.best_on(design(70)) is none
}

test "damage to the player's plan or best loses only that" {
  text = json.encode(played())
  expect read_challenge(text) == played()
  bad = each(junk)
  expect read_challenge(text.replace(`"pace":37`, `"pace":` + bad))
    == Challenge { ..played(), plan: none }
  expect read_challenge(text.replace(`"laid":13`, `"laid":` + bad))
    == Challenge { ..played(), best: none }
  expect Challenge { ..played(), plan: plan_of([(31, 32)], 37) }.plan_for(design(69)) == start
}
