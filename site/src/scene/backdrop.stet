// The sky, the town and the cathedral, none of which a brick can touch.
import ./frame { Frame, Spot }

pub view Sky(frame: Frame) {
  <defs>
    <linearGradient id="sky" gradientUnits="userSpaceOnUse" x1="0" x2="0" y1={frame.top} y2="0">
      <stop class="zenith" offset="0"/>
      <stop class="haze" offset="0.5"/>
      <stop class="horizon" offset="1"/>
    </linearGradient>
  </defs>
  <rect x="-4000" y="-4000" width="10000" height="4000" fill="url(#sky)"/>
  <g transform="translate({frame.left} {frame.top}) scale({frame.pixel()})">
    <circle class="glow" cx="30" cy="110" r="62"/>
    <circle class="sun" cx="30" cy="110" r="34"/>
    <Cloud x={-110} y={170} size={1.1}/>
    <Cloud x={170} y={70} size={0.8}/>
    <Cloud x={700} y={60} size={1.0}/>
    <path
      class="birds"
      d="M130 150q6-7 11 0q5-7 11 0M162 134q5-6 9 0q4-6 9 0M104 176q4-5 8 0q3-5 8 0"
    />
  </g>
}

view Cloud(x: Int, y: Int, size: F64) {
  <path
    class="cloud"
    transform="translate({x} {y}) scale({size})"
    d="M0 0a15 15 0 0 1 16-20a24 24 0 0 1 44-10a18 18 0 0 1 30 10a13 13 0 0 1 18 20z"
  />
}

pub view Town() {
  <path class="hills" d="M-4000 0V-180Q-2200-380-1200-230Q-700-330-300-230Q0-160 400-230H6000V0z"/>
  for i in 0..16 {
    height = 60 + i * 37 % 60
    <path
      class="house"
      d="M{-1560 + i * 104} 0v{-height}l50-{45 + i * 13 % 30}l50 {45 + i * 13 % 30}V0z"
    />
  }
}

pub view Ground() {
  <rect class="earth" x="-4000" y="0" width="10000" height="400"/>
  <rect class="grass" x="-4000" y="0" width="10000" height="13"/>
}

// The finished nave stands behind the scaffold, and grows with the picture. It's drawn 100 units
// high.
pub view Nave(frame: Frame) {
  <g class="nave" transform="translate(70 0) scale({(-70.0 - frame.top) / 150.0})">
    <path class="far-tower" d="M196 0V-118h3v-5l11-46l11 46v5h3V0z"/>
    <path class="glass" d="M203-104v-9q2-7 4 0v9zM213-104v-9q2-7 4 0v9z"/>
    <path class="roof" d="M30-78l12-24H700v24z"/>
    <path class="stone" d="M30 0V-78H700V0z"/>
    <path class="roof" d="M-2-38l32-11H700v11z"/>
    <path class="stone" d="M0 0V-38H700V0z"/>
    <path class="flyer" d="M2-40Q8-66 31-70v4Q12-62 6-40z"/>
    for bay in 0..18 {
      <g transform="translate({bay * 30} 0)">
        <path class="pier" d="M-2.500 0V-46l2.500-11l2.500 11V0z"/>
        <Lancet x={15.0} y={-9.0} size={1.0}/>
        if bay > 0 {
          <path class="pier" d="M-1.500-56V-80l1.500-8l1.500 8V-56z"/>
          <Lancet x={15.0} y={-53.0} size={0.85}/>
        }
      </g>
    }
  </g>
}

view Lancet(x: F64, y: F64, size: F64) {
  <g transform="translate({x} {y}) scale({size})">
    <path class="glass" d="M-6 0v-14q0-7 6-11q6 4 6 11v14z"/>
    <path class="tracery" d="M0 0v-14q0-3-3-5q-3 2-3 5M0-14q0-3 3-5q3 2 3 5"/>
  </g>
}

// The tower that's being built, which the bricklayer stands on. A low one has only what fits.
pub view Tower(summit: Spot) {
  live height = 0.0 - summit.y

  <defs>
    <pattern id="ashlar" width="64" height="56" patternUnits="userSpaceOnUse">
      <path class="joints" d="M0 1h64M0 29h64M12 1v28M44 29v28"/>
    </pattern>
  </defs>
  <g class="tower" transform="translate({summit.x + 75.0} 0)">
    <rect class="face" x="-125" y={summit.y} width="250" height={@height}/>
    <rect fill="url(#ashlar)" x="-125" y={summit.y} width="250" height={@height}/>
    if @height >= 130.0 {
      <path
        class="buttress"
        d="M-125 0h-26v{summit.y * 0.5}l26-44zM125 0h26v{summit.y * 0.5}l-26-44z"
      />
      <g transform="scale({min((@height - 36.0) / 214.0, 1.0)})">
        <path class="buttress" d="M-68 0v-110q0-70 68-104q68 34 68 104V0z"/>
        <path class="door" d="M-46 0v-106q0-52 46-80q46 28 46 80V0zM0 0v-186"/>
      </g>
    }
    <rect class="buttress" x="-137" y={summit.y} width="274" height="20"/>
    for floor in 1..=((@height - 420.0) / 220.0).to_int_clamped(0, 9) {
      <path class="slit" d="M-24 {-40 - floor * 220}v-95q0-32 24-48q24 16 24 48v95z"/>
    }
    if @height >= 420.0 { <RoseWindow y={summit.y + 118.0}/> }
  </g>
}

view RoseWindow(y: F64) {
  <g class="rose" transform="translate(0 {y})">
    <circle class="buttress" r="76"/>
    <circle class="lead" r="65"/>
    for petal in 0..12 {
      <path
        class="pane"
        class.red={petal % 2 == 0}
        transform="rotate({petal * 30})"
        d="M0-17l-12-31a12 12 0 0 1 24 0z"
      />
    }
    <circle class="pane gold" r="14"/>
  </g>
}
