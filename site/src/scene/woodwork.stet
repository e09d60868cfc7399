// The woodwork: the scaffold, the broken crane, and what's in the bricks' way.
import ../rules/obstacle { Beam, Bell, Obstacle }
import ./frame { Spot, cm }

// A platform for one mason, on two poles that are braced all the way down.
pub view Staging(feet: Spot) {
  live lifts = (feet.y / -150.0).round().to_int_clamped(1, 20)
  live rise = (feet.y + 12.0) / F64(@lifts)

  <g transform="translate({feet.x} 0)">
    for lift in 0..@lifts {
      side = if lift % 2 == 0 { 48 } else { -48 }
      <path
        class="brace"
        d="M{side} {@rise * F64(lift)}l{-2 * side} {@rise}m{side / -4} 0h{side * 5 / 2}"
      />
    }
    <path class="pole" d="M-48 0V{feet.y}M48 0V{feet.y}"/>
    <rect class="plank" x="-72" y={feet.y} width="144" height="12" rx="2"/>
    <path
      class="lashing"
      d="M-54 {feet.y + 16.0}l12 5m0-5l-12 5M42 {feet.y + 16.0}l12 5m0-5l-12 5"
    />
  </g>
}

pub view BrokenCrane() {
  <g class="crane" transform="translate(-262 0) scale(0.85)">
    <path class="spar" d="M60 0V-390M60-250l-70-105M-50-350L130-378"/>
    <path class="spar" d="M138-372l62 128"/>
    <path class="rope" d="M-50-350L-20-120M130-378l8 6M200-244q-10 40 4 70q8 20-4 34"/>
    <g transform="translate(-20 -112) rotate(14)">
      <path class="rim" d="M76-76A108 108 0 1 0 107-16M64-64A90 90 0 1 0 90-2"/>
      for spoke in 0..7 {
        <path class="spoke" transform="rotate({spoke * 45 + 10})" d="M0 0h100"/>
      }
      <path class="spoke" d="M0 0l36-30l-4 26"/>
    </g>
    <path class="spar" d="M-84 0L-20-112L40 0"/>
    <circle class="hub" cx="-20" cy="-112" r="13"/>
  </g>
}

pub view Hazard(obstacle: Obstacle, tick: Int) {
  match obstacle {
    :beam(beam) => <FixedBeam beam={beam}/>
    :bell(bell) => <SwingingBell bell={bell} tick={tick}/>
  }
}

view FixedBeam(beam: Beam) {
  live low = Spot.of(beam.low)
  live high = Spot.of(beam.high)
  live middle = @low.toward(@high, 0.5)
  live is_upright = @low.y - @high.y > @high.x - @low.x

  if @is_upright {
    <path class="brace" d="M{@middle.pair()}V0"/>
  } else {
    <path class="rope" d="M{@low.x + 16.0} {@high.y}V-4000M{@high.x - 16.0} {@high.y}V-4000"/>
  }
  <rect
    class="beam"
    x={@low.x}
    y={@high.y}
    width={@high.x - @low.x}
    height={@low.y - @high.y}
    rx="3"
  />
}

const bell_rope = 700.0

view SwingingBell(bell: Bell, tick: Int) {
  live rest = Spot.of(bell.rest)
  live center = Spot.of(bell.center(tick))
  live tilt = (@rest.x - @center.x).atan2(bell_rope).to_degrees()

  <path
    class="sweep"
    stroke-width={2.0 * cm(bell.radius)}
    d="M{@rest.x - cm(bell.sway)} {@rest.y}h{2.0 * cm(bell.sway)}"
  />
  <g class="bell" transform="translate({@center.pair()}) rotate({@tilt.round_to(1)})">
    <path class="rope" d="M0 0V-4000"/>
    <g transform="scale({cm(bell.radius) / 32.0})">
      <circle class="clapper" cy="28" r="7"/>
      <path class="bronze" d="M-34 25q13-10 13-32q0-24 21-24t21 24q0 22 13 32zM-25 14h50"/>
    </g>
  </g>
}
