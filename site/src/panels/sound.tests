import test_tabs { open_tab, role, wait }
import ../player { counts }

test "the sound can be turned off, and stays off" with test_tabs {
  tab = open_tab("/")
  expect tab.attribute("Sound", "aria-pressed") == "true"
  tab.click("Sound")
  tab.reload()
  expect tab.attribute("Sound", "aria-pressed") == "false"
}

test "a load plays on through a catch and a drop with the sound on" with test_tabs {
  tab = open_tab("/")
  tab.set_frame_rate(8)
  tab.click("Start the load")
  wait(3500ms)
  expect counts(tab)[4] == 1 and tab.count(role(:alert)) == 0
}
