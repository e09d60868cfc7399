import test_tabs { open_tab, role, wait }
import ../fixtures/player { counts }

test "the sound can be turned off, and stays off" with test_tabs {
  tab = open_tab("/")
  expect tab.attribute("Sound", "aria-pressed") == "true"
  tab.click("Sound")
  tab.reload()
  expect tab.attribute("Sound", "aria-pressed") == "false"
}

test "a load plays on through a catch and a drop with the sound on" with test_tabs {
  tab = open_tab("/")
  tab.set_frame_rate(8)
  tab.click("Start the load")
  wait(3500ms)
  expect counts(tab)[4] == 1 and tab.count(role(:alert)) == 0
}

type Ear {}

Ear is Speaker {
  fn pluck(self, _frequency: F64, _volume: F64, _seconds: F64) {}
}

fn heard() -> List<F64> { Speaker.pluck.calls.map(call => call.args.frequency) }

test "nothing is heard while the sound is off, nor made up for afterward"
    with test_tabs, Speaker = Ear {} {
  // Hob lifts a brick every 2.4 s. Agnes has it 1.8 s later, and has lost it after 3.3 s.
  tab = open_tab("/")
  tab.click("Start the load")
  wait(3500ms)
  expect heard() == [261.63, 329.63, 261.63, 92.5]
  tab.click("Sound")
  wait(2500ms)
  expect heard().size == 4 and counts(tab)[4] == 2
  tab.click("Sound")
  wait(1s)
  expect heard()[4..] == [329.63]
}
