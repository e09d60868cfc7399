import ../rules/job { Job }
import ../rules/solutions { played }

test "no two bricks share a place in the wall, and it's built from the bottom up" {
  for later in 1..20 {
    for earlier in 0..later {
      (a, b) = (wall_slot(earlier), wall_slot(later))
      expect b.y <= a.y - brick_height or (b.y == a.y and b.x >= a.x + brick_width)
    }
  }
}

test "a dropped brick falls, and so keeps its label, until it reaches the ground" {
  // The first is lost at tick 167, at the top of its arc, 4.65 m up. That's a fall of 48.4 ticks.
  :dropped(drop) = played(:porch, Job.porch.starting_plan()).bricks[0] else panic("it was laid")
  (spot, has_landed) = debris(drop, 215.0)
  expect not has_landed and -brick_height < spot.y < 0.0
  expect debris(drop, 216.0).1
}
