// What the page knows, and the ways in which the player can change it.
import ./rules/arc { ticks_per_second }
import ./rules/challenge { Challenge }
import ./rules/forecast { Forecast }
import ./rules/job { Job }
import ./rules/layout { Layout }
import ./rules/mason { Aim }
import ./rules/playback { Playback }
import ./rules/relay { Relay }
import ./rules/report { Report }
import ./rules/roster { Roster }
import ./rules/scaffold { Pace, Plan }
import ./rules/score { Score }
import ./rules/site { Site }
import ./saving

pub type Mode = planning | playing | paused

// These two start from what was saved, but don't follow it, so another tab can't disturb a load.
pub var site = saving.last_site()
pub var plan = saving.plan_for(@site)
pub var mode = Mode.planning
pub var speed = 1

// The latest load on this site.
pub var load: Playback? = none

// One for each tab. The one in hand is as this page has it, whatever another has saved since.
pub live sites = {
  var all = Job.all.map(job => Site.job(job)) + [saving.yard]
  if saving.kept_challenge is some(challenge) { all.push(:challenge(challenge)) }
  match all.find_where(site => site.name() == @site.name()) {
    some(index) => all[index] = @site
    none => all.push(@site)
  }

  all
}

pub live scaffold = @site.scaffold()
pub live posts = @site.posts()
pub live is_untouched = @site == :job(:porch) and @plan == Job.porch.starting_plan()
pub live forecasts = List.filled_by(@plan.aims.size, i => Forecast.of(@scaffold, i, @plan.aims[i]))

// What the picture shows. While the player plans, that's a load that hasn't started.
pub live relay = match @load {
  some(load) if @mode != :planning => load.shown
  else => Relay(@scaffold, @plan)
}

pub live time = if @mode == :planning { 0.0 } else { @load?.time else 0.0 }
pub live tally = @relay.tally()

// The latest load up to the moment that's shown. It outlasts a change of plan, to aim by.
pub live traces = @load.map(load => Report.of(load.shown, load.shown.now))

// The latest load as far as it has been watched, even if it's been wound back since.
pub live report = @load.map(load => Report.of(load.outcome, load.seen))

pub fn choose(site: Site) {
  if site != @site { go_to(site) }
}

pub fn open_challenge(challenge: Challenge) {
  if @site.is_same_challenge(:challenge(challenge)) {
    saving.keep_challenge_on_show(challenge, @plan)
  } else {
    saving.keep_challenge(challenge)
  }

  // A reload has to come back here, even if it was already on show and another tab has saved a
  // different site since. `choose` would save nothing then.
  go_to(:challenge(challenge))
}

// A challenge keeps its plan and its load when only its time changes.
fn go_to(site: Site) {
  if not site.is_same_challenge(@site) {
    @plan = saving.plan_for(site)
    @mode = :planning
    @load = none
  }

  @site = site
  saving.keep_site(site)
}

// The time last opened holds, even if that was in another tab. It makes no difference to a load.
task follow_the_mortar {
  restart on saving.kept_challenge

  kept = Site.challenge(saving.kept_challenge else return)
  if kept.is_same_challenge(@site) { @site = kept }
}

pub fn set_aim(thrower: Int, aim: Aim) {
  var aims = copy @plan.aims
  aims[thrower] = aim
  change_plan(Plan { ..@plan, aims })
}

pub fn set_pace(pace: Pace) { change_plan(Plan { ..@plan, pace }) }

// A load never changes plan halfway, so any change calls off the one that's under way.
fn change_plan(plan: Plan) {
  if plan == @plan { return }
  @plan = plan
  @mode = :planning
  saving.keep_plan(@site, plan)
}

// The trails, the chart and the table are all about the old layout, so they go with it.
pub fn change_layout(layout: Layout) {
  :yard(before) = @site else return
  if layout == before { return }
  @plan = Roster.of(before, @plan).plan_for(layout)
  @site = :yard(layout)
  @mode = :planning
  @load = none
  saving.keep_plan(@site, @plan)
}

pub fn go_back_to_record() {
  record = saving.record else return
  change_layout(record.design.layout)
  change_plan(record.design.plan)
}

pub fn start() {
  @load = Playback(@scaffold, @plan)
  @mode = :playing
}

pub fn play_or_pause() {
  match @mode {
    :playing => @mode = :paused
    :paused if @load?.is_at_end() == false => @mode = :playing
    else => start()
  }
}

pub fn set_speed(speed: Int) { @speed = speed }

// Winds the load to a time, and pauses it there.
pub fn wind_to(tick: Int) {
  if @mode == :planning { return }
  @mode = :paused
  seek(F64(tick))
}

pub fn replay_from(tick: Int) {
  if @mode == :planning { return }
  @mode = :playing
  @speed = 1
  seek(F64(tick))
}

pub fn skip_to_end() {
  if @mode == :planning { start() }
  wind_to(Int.max_value())
}

fn seek(time: F64) {
  if edit @load is some(load) {
    was_all_seen = load.is_all_seen()
    load.seek(time)
    if load.is_at_end() { @mode = :paused }
    if load.is_all_seen() and not was_all_seen {
      saving.keep_score(@site, copy load.outcome.plan, Score.of(load.outcome))
    }
  }
}

task play {
  run while @mode == :playing

  var last_frame = await Window.next_frame()
  loop {
    now = await Window.next_frame()

    // A hidden tab gets no frames, so a long gap counts as a short one.
    seconds = min(now - last_frame, 250.0) / 1000.0
    last_frame = now
    seek(@time + seconds * F64(ticks_per_second * @speed))
  }
}
