// A brick's radius is 12 cm. Each place is given in centimeters, and then moved by micrometers.
fn is_touched(obstacle: Obstacle, at: (Int, Int), moved: (Int, Int), tick: Int) -> Bool {
  point = Point.from_cm(at.0, at.1)
  obstacle.touches(Point { x: point.x + moved.0, y: point.y + moved.1 }, tick)
}

const timber = Obstacle.beam(Beam { low: Point.from_cm(100, 300), high: Point.from_cm(200, 325) })

const ringing = Bell {
  rest: Point.from_cm(500, 700),
  radius: 38 * centimeter,
  sway: 80 * centimeter,
  swing_ticks: 40,
  head_start: 0,
}

test "a brick touches each edge and corner of a beam from 12 cm away, and from no farther" {
  (at, outward) = each(
    ((88, 310), (-1, 0)),
    ((212, 310), (1, 0)),
    ((150, 288), (0, -1)),
    ((150, 337), (0, 1)),
    ((88, 288), (-1, 0)),
    ((212, 337), (0, 1)),
  )

  expect is_touched(timber, at, (0, 0), 0) and not is_touched(timber, at, outward, 0)
}

test "a brick touches the bell from 12 cm outside its rim, and from no farther" {
  // At tick 20 the bell is at (580, 700), and each of these is 38 + 12 cm from there.
  (at, outward) = each(
    ((530, 700), (-1, 0)),
    ((630, 700), (1, 0)),
    ((580, 650), (0, -1)),
    ((580, 750), (0, 1)),
    ((610, 740), (1, 1)),
  )

  expect is_touched(:bell(ringing), at, (0, 0), 20)
  expect not is_touched(:bell(ringing), at, outward, 20)
}

test "the bell swings to the right and then to the left, and is slowest at the ends" {
  places = [0, 10, 20, 30, 40, 50, 60, 70, 80].map(tick => ringing.center(tick).x / centimeter)
  expect places == [500, 560, 580, 560, 500, 440, 420, 440, 500]
  expect Bell { ..ringing, head_start: 50 }.center(10) == Point.from_cm(420, 700)
}

test "a bell stays within its sway, at the height that it hangs" (
  swing_ticks: SwingTicks,
  head_start: u8,
  tick: u16,
) {
  center = Bell { ..ringing, swing_ticks, head_start }.center(tick)
  expect center.y == ringing.rest.y and (center.x - ringing.rest.x).abs() <= ringing.sway
}
