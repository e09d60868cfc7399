// The stars: what they take, and how many a load has earned.
import icons { Icon }
import ../advice { advice }
import ../game
import ../rules/job { Job }
import ../rules/record { Design }
import ../rules/score { Score, bricks_for_a_star }
import ../saving
import ../scene/frame { has_empty_corner }
import ../words

pub view Stars(count: Int) {
  <span class="stars" role="img" aria-label={count.with_noun("star")}>
    for star in 1..=3 { <span class.earned={star <= count}>"★"</span> }
  </span>
}

// The result lies on the sky, or else in a room that's kept for it, so it never moves a control.
pub view Outcome() {
  // The yard always keeps the room, since any step that's typed could fill the corner.
  live fits_the_sky = game.site is not :yard(_) and has_empty_corner(game.scaffold)

  <div class="room" class.on-the-sky={@fits_the_sky}>
    if not game.relay.is_over() {
      <p class="awaited">"The load's result will be shown here."</p>
    }
    <div role="status">
      if game.relay.is_over() { <Result score={Score.of(game.relay)}/> }
    </div>
  </div>
}

view Result(score: Score) {
  live stars = game.site.stars(score)

  <div class="outcome">
    <h2>
      "{score.laid} of 20 laid in {words.load_time(game.site, score.ticks)}"
      if @stars is some(stars) { <Stars count={stars}/> }
    </h2>
    <p>{advice(game.site, game.relay)}</p>
    match game.site {
      :job(job) => if @stars is some(stars) { <Onward job={job} stars={stars}/> }
      :yard(layout) => if saving.record?.design == Design { layout, plan: game.plan } {
        <p><b>"That's your record."</b></p>
      }
      :challenge(_) => {}
    }
  </div>
}

view Onward(job: Job, stars: Int) {
  if Job.all.all(each_job => saving.stars_on(:job(each_job)) == 3) {
    <p><b>"Fifteen stars. The cathedral is finished, and nobody misses the crane."</b></p>
  } else if stars >= 2 and job.next() is some(next) {
    <button on.click={game.choose(:job(next))}>
      "On to the {next.name}"<Icon name={icons.arrow_right}/>
    </button>
  }
}

pub view Goals() {
  mortar = words.mortar_time(game.site) else return

  <div class="goals">
    <ul>
      <li><Stars count={1}/>"Lay {bricks_for_a_star} bricks"</li>
      <li><Stars count={2}/>"Lay all 20"</li>
      <li><Stars count={3}/>"Lay all 20 in {mortar}, before the mortar sets"</li>
    </ul>
    if saving.best_on(game.site) is some(best) and best.laid > 0 {
      <p class="best">
        "Your best is {best.laid} laid in {words.load_time(game.site, best.ticks)}."
      </p>
    }
  </div>
}
