// What the page tests do and read, in a player's terms.
import test_tabs { BrowserTab, css, open_tab }
import ./rules/job { Job }
import ./rules/layout { Layout }
import ./rules/scaffold { Plan }
import ./rules/solutions { solution }

// Sound needs a real browser, which is slower, so most tests turn it off.
pub fn open_quietly() -> BrowserTab {
  tab = open_tab("/")
  tab.click("Sound")
  tab
}

// The bricks waiting, held, airborne, laid and dropped.
pub fn counts(tab: BrowserTab) -> List<Int> {
  tab.texts(css(".tally .number")).map(text => text.to_int() else panic("a count isn't a number"))
}

// Where a shape is in the picture, in centimeters, from its transform of "translate(X Y) …".
pub fn place(tab: BrowserTab, selector: Str) -> (F64, F64) {
  transform = tab.attribute(css(selector), "transform") else panic("it has no transform")
  (pair, _) = (transform.strip_prefix("translate(") else panic("it isn't translated")).cut(')')
  [x, y] = pair.words().list().filter_map(word => word.to_float()) else panic("it isn't a pair")
  (x, y)
}

pub fn set_aim(tab: BrowserTab, name: Str, angle: Int, strength: Int) {
  tab.type("{name}'s angle", "{angle}")
  tab.type("{name}'s strength", "{strength}")
}

pub fn choose(tab: BrowserTab, job: Job) {
  tab.click(css("[role=tab]:nth-of-type({Int(job) + 1})"))
}

// Opens a job and enters a plan for it.
pub fn enter(tab: BrowserTab, job: Job, plan: Plan) {
  choose(tab, job)
  for i, aim in plan.aims {
    set_aim(tab, job.posts()[i].worker.title, aim.angle, aim.strength)
  }

  tab.type("Pace", "{plan.pace}")
}

// Opens a job and enters its three-star plan.
pub fn solve(tab: BrowserTab, job: Job) { enter(tab, job, solution(job)) }

pub fn go_to_yard(tab: BrowserTab) { tab.click("Yard") }

// Enters a plan for the masons who are there.
pub fn give_orders(tab: BrowserTab, plan: Plan) {
  for i, aim in plan.aims { set_aim(tab, crew(tab)[i], aim.angle, aim.strength) }
  tab.type("Pace", "{plan.pace}")
}

// The masons' names, from the first to the last.
pub fn crew(tab: BrowserTab) -> List<Text> { tab.texts(css(".rows b")).reversed() }

// Each thrower's angle and strength, and then the pace.
pub fn orders(tab: BrowserTab) -> Text { tab.texts(css(".dial b")).join(" ") }

// Plays a whole load, and gives its result.
pub fn play(tab: BrowserTab) -> Text {
  tab.click("Skip to the end")
  tab.texts(css(".outcome h2"))[0]
}

pub fn set_length(tab: BrowserTab, name: Str, length: Int) {
  tab.type(name, "{length}")
  tab.press("enter")
}

pub fn set_step(tab: BrowserTab, name: Str, right: Int, up: Int) {
  set_length(tab, "{name}'s step right", right)
  set_length(tab, "{name}'s step up", up)
}

// Each mason's name and step, after Hob.
pub fn steps(tab: BrowserTab) -> Text {
  crew(tab)[1..]
    .map(name => "{name} {tab.value("{name}'s step right")}/{tab.value("{name}'s step up")}")
    .join(", ")
}

// Goes to a yard that has no timber or bell, and builds a layout there by keyboard.
pub fn build(tab: BrowserTab, layout: Layout) {
  go_to_yard(tab)
  for name in crew(tab) {
    if name != "Hob" and name != "Hugh" { tab.click("Remove {name}") }
  }

  for stand in layout.stands {
    if stand.worker != :hugh { tab.click("Add {stand.worker.title}") }
    set_step(tab, stand.worker.title, stand.step.right, stand.step.up)
  }

  for i, timber in layout.timbers {
    tab.click("Add a timber")
    set_length(tab, "Timber {i + 1} right", timber.x)
    set_length(tab, "Timber {i + 1} up", timber.y)
    set_length(tab, "Timber {i + 1} width", timber.width)
    set_length(tab, "Timber {i + 1} height", timber.height)
  }

  bell = layout.bell else return
  tab.click("Add the bell")
  set_length(tab, "Bell right", bell.x)
  set_length(tab, "Bell up", bell.y)
  tab.type("Bell comes back every", "{bell.period / 10}.{bell.period % 10} s")
}
