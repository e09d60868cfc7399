import ../rules/crew { Worker }

const agnes = Worker.agnes.at(280, 220).mason()

test "picking up a handle and putting it down leaves the aim as it was" (aim: Aim) {
  expect aim_at(agnes, top_of(agnes.throw(aim, 0))) == aim
}

test "a handle that's dragged behind, under or far above a mason gives the nearest aim" {
  expect aim_at(agnes, Spot { x: -500.0, y: -590.0 }) == Aim { angle: 85, strength: 70 }
  expect aim_at(agnes, Spot { x: 500.0, y: 0.0 }) == Aim { angle: 20, strength: 30 }
  expect aim_at(agnes, Spot { x: 320.0, y: -9000.0 }) == Aim { angle: 85, strength: 100 }
}
