// The yard's controls, which can do by keyboard all that can be done by dragging in the picture.
import icons { Icon }
import extra/sortable { Sortable }
import ../game
import ../rules/crew { Worker }
import ../rules/layout {
  HungBell, Layout, Step, Timber, max_offset, max_period, max_right, max_side, max_timbers, max_up,
  min_period, min_right, min_side, new_bell,
}
import ../words { tenths }
import ./entry { settle }

pub view Builder(layout: Layout) {
  <div class="builder" tabindex="-1">
    <Chain layout={layout}/>
    <div class="stock" role="group" aria-label="Add to the layout">
      for worker in Worker.all if not layout.has(worker) {
        <Add name={worker.title} on.add={game.change_layout(layout.with_newcomer(worker))}>
          {worker.title}
        </Add>
      }
      if layout.timbers.size < max_timbers {
        <Add name="a timber" on.add={game.change_layout(layout.with_new_timber())}>"Timber"</Add>
      }
      if layout.bell is none {
        <Add name="the bell" on.add={game.change_layout(layout.with_bell(new_bell))}>"Bell"</Add>
      }
    </div>
    for i, timber in layout.timbers key i {
      <TimberFields
        name="Timber {i + 1}"
        timber={timber}
        on.change={game.change_layout(layout.with_timber(i, value))}
        on.remove={game.change_layout(layout.without_timber(i))}
      />
    }
    if layout.bell is some(bell) {
      <BellFields bell={bell} on.change={game.change_layout(layout.with_bell(value))}/>
    }
  </div>
}

view Chain(layout: Layout) {
  fn reorder(move: sortable.Move<Worker>) {
    var middle = layout.middle()
    move.apply(edit middle, stand => stand.worker)
    game.change_layout(layout.with_middle(middle))
  }

  <div class="chain">
    <h2>"Between Hob and Hugh"</h2>
    if layout.middle().is_empty() {
      <p class="muted">"Nobody, so Hob throws straight to Hugh."</p>
    } else {
      <Sortable
        items={layout.middle().map(stand => stand.worker)}
        id={worker => worker}
        name={worker => worker.title}
        label="Between Hob and Hugh"
        flow={:across}
        on.move={reorder(value)}
      >
        view row(worker) {
          <b class="name worker-{worker.name}">{worker.title}</b>
          <Remove name={worker.title} on.remove={game.change_layout(layout.without(worker))}/>
        }
      </Sortable>
    }
  </div>
}

view Add(name: Str, children: view(), on.add) {
  <button class="small" aria-label="Add {name}" on.click={on.add()}>
    <Icon name={icons.plus}/>children()
  </button>
}

view Remove(name: Str, on.remove) {
  <button class="ghost icon small" aria-label="Remove {name}" on.click={on.remove()}>
    <Icon name={icons.x}/>
  </button>
}

// This goes on a mason's card.
pub view StepFields(name: Str, step: Step, on.change: Step) {
  <div class="step">
    <span>"Step"</span>
    <Length
      label="right"
      name="{name}'s step right"
      low={min_right}
      high={max_right}
      amount={step.right}
      on.change={on.change(Step { ..step, right: value })}
    />
    <Length
      label="up"
      name="{name}'s step up"
      high={max_up}
      amount={step.up}
      on.change={on.change(Step { ..step, up: value })}
    />
  </div>
}

view TimberFields(name: Str, timber: Timber, on.change: Timber, on.remove) {
  <div class="hazard">
    <h2>{name}</h2>
    <Remove name={name} on.remove={on.remove()}/>
    <Place
      name={name}
      x={timber.x}
      y={timber.y}
      on.change={on.change(Timber { ..timber, x: value.0, y: value.1 })}
    />
    <Length
      label="wide"
      name="{name} width"
      low={min_side}
      high={max_side}
      amount={timber.width}
      on.change={on.change(Timber { ..timber, width: value })}
    />
    <Length
      label="high"
      name="{name} height"
      low={min_side}
      high={max_side}
      amount={timber.height}
      on.change={on.change(Timber { ..timber, height: value })}
    />
  </div>
}

view BellFields(bell: HungBell, on.change: HungBell?) {
  <div class="hazard">
    <h2>"Bell"</h2>
    <Remove name="the bell" on.remove={on.change(none)}/>
    <Place
      name="Bell"
      x={bell.x}
      y={bell.y}
      on.change={on.change(HungBell { ..bell, x: value.0, y: value.1 })}
    />
    <label class="period">
      <select
        aria-label="Bell comes back every"
        value={Int(bell.period)}
        on.change={on.change(HungBell { ..bell, period: value })}
      >
        for period in min_period..=max_period by 2 {
          <option value={period}>"{tenths(period)} s"</option>
        }
      </select>
      <span>"to come back"</span>
    </label>
  </div>
}

view Place(name: Str, x: Int, y: Int, on.change: (Int, Int)) {
  <Length
    label="right"
    name="{name} right"
    high={max_offset}
    amount={x}
    on.change={on.change((value, y))}
  />
  <Length
    label="up"
    name="{name} up"
    high={max_offset}
    amount={y}
    on.change={on.change((x, value))}
  />
}

// Like a drag, a number that's typed stops at the limit.
view Length(label: Str, name: Str, low: Int = 0, high: Int, amount: Int, on.change: Int) {
  <label>
    <input
      type="number"
      inputmode="numeric"
      aria-label={name}
      min={low}
      max={high}
      value={F64(amount)}
      on.change={on.change(settle(value, low, high, event))}
    />
    <span>"cm {label}"</span>
  </label>
}
