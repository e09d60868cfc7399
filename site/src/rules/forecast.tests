import ./arc { Point, centimeter }
import ./job { Job }
import ./obstacle { Bell }

// The bell's two swings take 100 ticks at the belfry, and 120 at the spire.
test "a good forecast holds whenever the brick is thrown, unless it warns of the bell" {
  set_time_limit(120s)
  (job, thrower) = each((Job.belfry, 2), (Job.spire, 4))
  var warned = 0, cleared = 0
  for angle in 56..=76 by 2 {
    for strength in 70..=94 by 2 {
      (scaffold, aim) = (job.scaffold(), Aim { angle, strength })
      forecast = Forecast.of(scaffold, thrower, aim)
      expect forecast.flight.outcome != :dropped(:struck_bell)
      if forecast.flight.outcome != :caught { continue }

      outcomes =
        List.filled_by(120, tick => rehearse(scaffold.throw(thrower, aim, tick: tick)).outcome)
      expect outcomes.all(outcome => outcome is :caught | :dropped(:struck_bell))
      expect forecast.risks_bell == outcomes.has(:dropped(:struck_bell))
      if forecast.risks_bell { warned += 1 } else { cleared += 1 }
    }
  }

  expect warned > 0 and cleared > 0
}

test "a bell is seen at either end of its swing" {
  // The brick rises past 1.5 m across and 3.6 m up, which the bell reaches only at one end.
  rest = Point.from_cm(each(-150, 450), 360)
  bell = Bell {
    rest,
    radius: 10 * centimeter,
    sway: 300 * centimeter,
    swing_ticks: 50,
    head_start: 0,
  }

  scaffold = Scaffold { ..Job.porch.scaffold(), obstacles: [:bell(bell)] }
  expect Forecast.of(scaffold, 0, Aim { angle: 70, strength: 74 }).risks_bell
}
