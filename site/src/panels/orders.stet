// The player's orders: an angle and a strength for each thrower, and the pace of the load.
import icons { Icon }
import ../game
import ../rules/crew { Worker }
import ../rules/forecast { Forecast }
import ../rules/mason { Aim, max_angle, max_strength, min_angle, min_strength }
import ../rules/scaffold { max_pace, min_pace }
import ../rules/stamina { has_a_lasting_aim }
import ../words { exact_seconds, least_speed, tenths }
import ./builder { StepFields }

pub view Orders() {
  <ol class="crew">
    for i, post in game.posts key i {
      <li class="worker-{post.worker.name}">
        <h2>{post.worker.title}<small>{post.worker.role}</small></h2>
        if game.forecasts.get(i) is some(forecast) { <Verdict forecast={forecast}/> }
        <p class="traits">{traits(post.worker, i)}</p>
        if game.site is :yard(layout) and i > 0 and layout.stands.get(i - 1) is some(stand) {
          <StepFields
            name={stand.worker.title}
            step={stand.step}
            on.change={game.change_layout(layout.with_step(i - 1, value))}
          />
        }
        if game.plan.aims.get(i) is some(aim) {
          <AimDials name={post.worker.title} aim={aim} on.change={game.set_aim(i, value)}/>
          if game.site is :yard(_) { <Stamina thrower={i}/> }
        }
      </li>
    }
  </ol>
  <div class="pace">
    <Dial
      label="Pace"
      name="Pace"
      low={min_pace}
      high={max_pace}
      amount={game.plan.pace}
      reading="{tenths(game.plan.pace)} s"
      on.change={game.set_pace(value)}
    />
    <p class="traits">
      "The least time from one brick leaving the pile to the next. A catcher needs two turns and a wind-up for each, and a harder throw takes a longer wind-up."
    </p>
  </div>
}

fn traits(worker: Worker, position: Int) -> Text {
  var parts: List<Text> = ["Turns in {exact_seconds(worker.turn_ticks)}"]
  if position > 0 { parts.push("takes {tenths(worker.top_speed)} m/s") }
  if position < game.scaffold.throwers() { parts.push("tires {tenths(worker.tiring)}% a throw") }
  parts.join(" · ")
}

view Verdict(forecast: Forecast) {
  match forecast.flight.outcome {
    :dropped(:too_fast) => <span class="badge danger">
      "Too fast: {least_speed(forecast.flight)}"
    </span>
    :dropped(cause) => <span class="badge danger">{cause.label}</span>
    else => if forecast.risks_bell {
      <span class="badge warning">"Mind the bell"</span>
    } else {
      <span class="badge success">"Good while fresh"</span>
    }
  }
}

// Only the yard needs this, since anywhere else there's a plan that lays twenty.
view Stamina(thrower: Int) {
  live is_doomed = game.scaffold.masons.get(thrower + 1) is some(catcher)
    and not has_a_lasting_aim(
      game.scaffold.masons[thrower],
      catcher.grasp(),
      game.scaffold.obstacles,
    )

  <div class="stamina">
    if @is_doomed {
      <p class="doomed"><Icon name={icons.triangle_alert}/>"No aim lasts the load"</p>
    }
  </div>
}

view AimDials(name: Str, aim: Aim, on.change: Aim) {
  <Dial
    label="Angle"
    name="{name}'s angle"
    low={min_angle}
    high={max_angle}
    amount={aim.angle}
    reading="{aim.angle}°"
    on.change={on.change(Aim { ..aim, angle: value })}
  />
  <Dial
    label="Strength"
    name="{name}'s strength"
    low={min_strength}
    high={max_strength}
    amount={aim.strength}
    reading="{aim.strength}%"
    on.change={on.change(Aim { ..aim, strength: value })}
  />
}

// The buttons are for fingers. The slider's arrow keys do the same, so Tab passes them by.
view Dial(label: Str, name: Str, low: Int, high: Int, amount: Int, reading: Str, on.change: Int) {
  <div class="dial">
    <span aria-hidden="true">{label}</span>
    <button
      class="plain"
      tabindex="-1"
      aria-label="Lower {name}"
      disabled={amount <= low}
      on.click={on.change(amount - 1)}
    >
      <Icon name={icons.minus}/>
    </button>
    <input
      type="range"
      aria-label={name}
      aria-valuetext={reading}
      min={low}
      max={high}
      value={amount}
      on.input={on.change(value)}
    />
    <button
      class="plain"
      tabindex="-1"
      aria-label="Raise {name}"
      disabled={amount >= high}
      on.click={on.change(amount + 1)}
    >
      <Icon name={icons.plus}/>
    </button>
    <b class="number" aria-hidden="true">{reading}</b>
  </div>
}
