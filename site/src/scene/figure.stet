// A mason, drawn like a paper puppet that flips over as it turns around.
import ../rules/crew { Worker }
import ./frame { Spot }
import ./pose { Pose }

// A mason sweats once their arm has lost this many thousandths of its speed.
const winded = 45

pub view Figure(worker: Worker, feet: Spot, pose: Pose, vigor: Int) {
  live width = max(pose.facing.abs(), 0.45).copysign(pose.facing).round_to(2)
  live crouch = ((pose.hands.y + 100.0) * 0.3).clamp(0.0, 12.0).round_to(1)

  <g class="mason worker-{worker.name}" transform="translate({feet.pair()})">
    <Arm from={Spot { x: 7.0 * @width, y: @crouch - 113.0 }} to={pose.hands - Spot { y: 5.0 }}/>
    <g class="body" transform="scale({@width} 1)">
      <path
        class="legs"
        d="M-8 {@crouch - 56.0}l{@crouch - 4.0} {26.0 - @crouch}L-14-6M8 {@crouch - 56.0}l{@crouch + 4.0} {26.0 - @crouch}L12-6"
      />
      <path class="shoes" d="M-21 0v-9h12l9 9zM5 0v-9h12l10 9z"/>
      <g transform="translate(0 {@crouch})">
        <path class="tunic" d="M-14-122q14-6 28 0l5 40l7 36q-26 7-52 0l7-36z"/>
        <path class="apron" d="M2-82h17l6 32q-11 4-22 4z"/>
        <path class="belt" d="M-19-83h38"/>
        <Head worker={worker}/>
        if vigor <= 1000 - winded {
          <path class="sweat" d="M-27-158q-7 10 0 12q7-2 0-12M-36-140q-5 8 0 9q5-1 0-9"/>
        }
      </g>
    </g>
    <Arm from={Spot { x: -4.0 * @width, y: @crouch - 111.0 }} to={pose.hands + Spot { y: 6.0 }}/>
  </g>
}

// The elbow sags more as the hand comes closer.
view Arm(from: Spot, to: Spot) {
  live slack = max(58.0 - (to.x - from.x).hypot(to.y - from.y), 0.0)
  live elbow = from.toward(to, 0.45) + Spot { y: 4.0 + @slack * 0.8 }
  live path = "M{from.pair()}Q{@elbow.pair()} {to.pair()}"

  <path class="arm-edge" d={@path}/>
  <path class="arm" d={@path}/>
  <circle class="skin" transform="translate({to.pair()})" r="6"/>
}

view Head(worker: Worker) {
  <circle class="skin" cx="1" cy="-140" r="17"/>
  <path class="skin" d="M16-144l7 7l-6 3"/>
  <circle class="eye" cx="9" cy="-143" r="2"/>
  match worker {
    :hob => <path class="tunic" d="M14-153q-10-14-24-6l-22 22l14-3q-4 16 10 18q6-26 22-31z"/>
    :agnes => <path class="linen" d="M15-152q-14-14-28-2q-9 10-9 34l18-3q-2-24 19-29z"/>
    :wat => <path class="hair" d="M18-149l-2-13l-7 3l-6-7l-6 6l-10-2l1 7q-9 8-2 22q8-4 9-15z"/>
    :osbert => <path
      class="linen"
      d="M-6-138q10 8 22 5q4 18-8 26q-14-8-14-31zM-14-150q-6 8-1 18l7-14z"
    />
    :maud => <path
      class="hair"
      d="M16-150q-14-15-29-3q-8 9-4 20q-8 12-6 28q12-8 13-26q2-15 26-19z"
    />
    :hugh => <path class="tunic" d="M-22-149h47l-9-6q-3-15-16-15t-15 15z"/>
  }
}
