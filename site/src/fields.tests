// What holds of every number field, whatever is typed in it.
import random
import test_tabs { css }
import ./fixtures/challenges { porch_at }
import ./fixtures/plans { solution }
import ./fixtures/player { give_orders, mortar_field, open_yard, play }

with test_tabs

const fractions: List<Text> = [".0", ".00", ".000", ".4", ".499", ".5", ".500", ".88", ".999999"]

test "every number field rounds halves up, stops at its limits, and shows what it has kept" {
  set_time_limit(120s)
  var draws = random.new(u64(each(0..3)))
  tab = open_yard()
  tab.click("Add a timber")
  tab.click("Add the bell")
  names = [
    "Agnes's step right", "Agnes's step up", "Hugh's step right", "Hugh's step up",
    "Timber 1 right", "Timber 1 up", "Timber 1 width", "Timber 1 height", "Bell right", "Bell up",
    mortar_field,
  ]

  expect tab.count(css("input[type=number]")) == names.size
  for name in names {
    [low, high] = ["min", "max"].filter_map(limit => tab.attribute(name, limit)?.to_int())
      else panic("it has no limits")
    for whole in [max(0, low - 1), high, high * 9, low + draws.below(high - low)] {
      fraction = fractions[draws.below(fractions.size)]
      tab.type(name, "{whole}{fraction}")
      tab.press("tab")
      nearest = if fraction[1] >= '5' { whole + 1 } else { whole }
      expect tab.value(name) == "{nearest.clamp(low, high)}"
    }
  }

  shown = names.map(name => tab.value(name))
  tab.reload()
  expect names.map(name => tab.value(name)) == shown
}

test "whatever is typed as the mortar's time, a link carries what the field then shows" {
  set_time_limit(120s)
  tab = open_yard(window: (1366, 768))
  give_orders(tab, solution(:porch))
  _ = play(tab)
  odd: List<Text> = ["", "45.", "4.5e1", "1e30", "045", "+45", "45,5", "-", "4e", ".", "45.5.5"]
  for typed in odd + fractions.map(fraction => "59{fraction}") {
    tab.type(mortar_field, "60")
    tab.press("enter")
    tab.type(mortar_field, typed)
    tab.set_clipboard("")
    tab.click("Copy a challenge")
    shown = tab.value(mortar_field)
    expect shown.is_empty() or shown.to_int() is not none
    expect tab.copied()?.ends_with(porch_at(shown.to_int())) == true
  }
}
