// How the number fields round what's typed in them, and stop it at their limits.
import random
import test_tabs { css }
import ./fixtures/challenges { porch_at }
import ./fixtures/plans { solution }
import ./fixtures/player {
  copies, give_orders, mortar_field, open_with_record, open_yard, place, play,
}

with test_tabs

const fractions: List<Text> = [".0", ".00", ".000", ".4", ".499", ".5", ".500", ".88", ".999999"]

test "every number field rounds halves up, stops at its limits, and shows what it has kept" {
  set_time_limit(120s)
  var draws = random.new(u64(each(0..3)))
  tab = open_yard()
  tab.click("Add a timber")
  tab.click("Add the bell")
  names = [
    "Agnes's step right", "Agnes's step up", "Hugh's step right", "Hugh's step up",
    "Timber 1 right", "Timber 1 up", "Timber 1 width", "Timber 1 height", "Bell right", "Bell up",
    mortar_field,
  ]

  expect tab.count(css("input[type=number]")) == names.size
  for name in names {
    [low, high] = ["min", "max"].filter_map(limit => tab.attribute(name, limit)?.to_int())
      else panic("it has no limits")
    for whole in [max(0, low - 1), high, high * 9, low + draws.below(high - low)] {
      fraction = fractions[draws.below(fractions.size)]
      tab.type(name, "{whole}{fraction}")
      tab.press("tab")
      nearest = if fraction[1] >= '5' { whole + 1 } else { whole }
      expect tab.value(name) == "{nearest.clamp(low, high)}"
    }
  }

  shown = names.map(name => tab.value(name))
  tab.reload()
  expect names.map(name => tab.value(name)) == shown
}

test "whatever is typed as the mortar's time, a link carries what the field then shows" {
  set_time_limit(120s)
  tab = open_yard(window: (1366, 768))
  give_orders(tab, solution(:porch))
  _ = play(tab)
  odd: List<Text> = ["", "45.", "4.5e1", "1e30", "045", "+45", "45,5", "-", "4e", ".", "45.5.5"]
  for typed in odd + fractions.map(fraction => "59{fraction}") {
    tab.type(mortar_field, "60")
    tab.press("enter")
    tab.type(mortar_field, typed)
    tab.set_clipboard("")
    tab.click("Copy a challenge")
    shown = tab.value(mortar_field)
    expect shown.is_empty() or shown.to_int() is not none
    expect tab.copied()?.ends_with(porch_at(shown.to_int())) == true
  }
}

test "a field never goes on showing what the layout can't have" {
  tab = open_yard()
  for (typed, shown) in [
    ("401", "400"), ("999", "400"), ("", "400"), ("250.5", "251"), ("-7", "200"),
  ] {
    tab.type("Agnes's step right", typed)
    tab.press("tab")
    expect tab.value("Agnes's step right") == shown
    expect "{place(tab, ".mason.worker-agnes").0}" == shown
  }
}

test "a step with a decimal point is rounded, and outlasts a reload" {
  tab = open_yard()
  (typed, shown) = each(("290.0", "290"), ("290.5", "291"))
  tab.type("Agnes's step right", typed)
  tab.press("tab")
  expect tab.value("Agnes's step right") == shown
  tab.reload()
  expect tab.value("Agnes's step right") == shown
}

test "a time that's typed past a limit stops there, and the finished load stays" {
  tab = open_with_record()
  for (typed, shown) in [
    ("45.5", "46"), ("29", "30"), ("-7", "30"), ("500", "120"), ("121", "120"), ("4e", "120"),
  ] {
    tab.type(mortar_field, typed)
    tab.press("tab")
    expect tab.value(mortar_field) == shown
  }

  expect tab.texts(css(".outcome h2")) == ["20 of 20 laid in 38.88 s"]
    and copies(tab, porch_at(120))
}

test "a time with a decimal point is rounded, and the link carries what the field then shows" {
  tab = open_with_record()
  tab.resize(1366, 768)
  for (typed, whole) in [("40.00", 40), ("40.0", 40), ("45.5", 46), ("38.88", 39), ("120.6", 120)] {
    tab.type(mortar_field, typed)
    expect copies(tab, porch_at(whole)) and tab.value(mortar_field) == "{whole}"
  }

  tab.set_clipboard("untouched")
  tab.type(mortar_field, "38.4")
  tab.click("Copy a challenge")
  expect tab.value(mortar_field) == "38" and tab.copied() == "untouched"
  expect tab.has_text(css("#copy-note"), "Choose 39 s or more")
}
