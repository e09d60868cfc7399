import ../fixtures/layouts { layout_of }
import ./crew { Worker }
import ./flight { rehearse }
import ./layout { HungBell, Layout, Timber }

fn can_last(layout: Layout, thrower: Int) -> Bool {
  scaffold = layout.scaffold()
  has_a_lasting_aim(
    scaffold.masons[thrower],
    scaffold.masons[thrower + 1].grasp(),
    scaffold.obstacles,
  )
}

test "Hob can last a load at 317 right, and not at 318" {
  expect can_last(layout_of([(:hugh, 317, 200)]), 0)
  expect not can_last(layout_of([(:hugh, 318, 200)]), 0)
}

test "a timber can leave no aim that lasts, but the bell is left aside" {
  timber = Timber { x: 100, y: 150, width: 20, height: 200 }
  expect not can_last(Layout { ..Layout.starting(), timbers: [timber] }, 0)
  expect can_last(Layout { ..Layout.starting(), timbers: [timber] }, 1)
  expect can_last(Layout { ..Layout.starting(), bell: HungBell { x: 40, y: 125, period: 16 } }, 0)
}

test "the search agrees with flying every throw of every aim" {
  set_time_limit(120s)
  (catcher, right, up) = (each(Worker.wat, Worker.osbert), each(200, 290, 400), each(0, 170, 350))
  layout = layout_of([(catcher, right, up), (:hugh, 200, 0)])
  scaffold = layout.scaffold()
  var lasting = 0
  for angle in min_angle..=max_angle {
    for strength in min_strength..=max_strength {
      aim = Aim { angle, strength }
      is_good = not load_size.any_below(throws => {
        rehearse(scaffold.throw(0, aim, earlier_throws: throws)).outcome != :caught
      })

      expect is_lasting(scaffold.masons[0], aim, scaffold.masons[1].grasp(), []) == is_good
      if is_good { lasting += 1 }
    }
  }

  expect can_last(layout, 0) == (lasting > 0)
}
