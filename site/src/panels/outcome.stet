// The stars: what they take, and how many a load has earned.
import icons { Icon }
import ../advice { advice }
import ../game
import ../rules/job { Job }
import ../rules/score { Score, bricks_for_a_star }
import ../words

pub view Stars(count: Int) {
  <span class="stars" role="img" aria-label={count.with_noun("star")}>
    for star in 1..=3 { <span class.earned={star <= count}>"★"</span> }
  </span>
}

pub view Outcome() {
  <div role="status">
    if game.relay.is_over() {
      score = Score.of(game.relay)
      <div class="outcome">
        <h2>
          "{score.laid} of 20 laid in {words.seconds(score.ticks)}"
          <Stars count={score.stars(game.job)}/>
        </h2>
        <p>{advice(game.job, game.relay)}</p>
        if Job.all.all(job => game.best_on(job)?.stars(job) == 3) {
          <p><b>"Fifteen stars. The cathedral is finished, and nobody misses the crane."</b></p>
        } else if score.stars(game.job) >= 2 and game.job.next() is some(next) {
          <button on.click={game.choose(next)}>
            "On to the {next.name}"<Icon name={icons.arrow_right}/>
          </button>
        }
      </div>
    }
  </div>
}

pub view Goals() {
  <div class="goals">
    <ul>
      <li><Stars count={1}/>"Lay {bricks_for_a_star} bricks"</li>
      <li><Stars count={2}/>"Lay all 20"</li>
      <li><Stars count={3}/>"Lay all 20 in {game.job.mortar_seconds} s, before the mortar sets"</li>
    </ul>
    if game.best_on(game.job) is some(best) and best.laid > 0 {
      <p class="best">"Your best is {best.laid} laid in {words.seconds(best.ticks)}."</p>
    }
  </div>
}
