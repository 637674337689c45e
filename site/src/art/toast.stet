// The last second of the morning, close up and in slow motion.
import math { pi }
import ../rules/world { World }
import ./people

const fall_ms = 1700.0

pub view Slice(is_butter_up: Bool) {
  <path d="M-13 15v-17q-6-3-4-9q3-6 17-6t17 6q2 6-4 9v17z" fill="#a8632a"/>
  <path
    d="M-10 12v-16q-5-2-4-6q3-4 14-4t14 4q1 4-4 6v16z"
    fill={if is_butter_up { "#f0c581" } else { "#cf934f" }}
    stroke="none"
  />
  if is_butter_up {
    <path d="M-8-8q8-5 16 0q2 8-1 16q-8 3-15-1z" fill="#ffd93b" stroke="none"/>
    <rect
      class="butter"
      x="-4"
      y="-5"
      width="8"
      height="7"
      rx="1.5"
      fill="#fff3a8"
      stroke-width="0.8"
    />
  } else {
    <path d="M-6-3l7-6M-6 4l12-10M-3 9l9-7" stroke="#a8632a"/>
  }
}

pub view Fall(now: World) {
  // This goes from 0, in his hand, to 1, on the floor.
  var fallen = 0.0

  task fall {
    if Window.matches_media("(prefers-reduced-motion: reduce)") { @fallen = 1.0 }
    began = await Window.next_frame()
    while @fallen < 1.0 {
      elapsed = (await Window.next_frame()) - began
      @fallen = min(1.0, elapsed / fall_ms)
    }
  }

  live perch = if now.is_pell_up_ladder { 50.0 } else { 0.0 }
  live hand = -30.0 - @perch
  live x = 96.0 + 90.0 * @fallen
  live y = @hand - 56.0 * @fallen + (62.0 - @hand) * @fallen * @fallen
  live facing = (pi * F64(now.half_turns()) * @fallen).cos()
  live tilt = 35.0 * (pi * @fallen).sin()

  <svg
    class="drawing fall"
    viewBox="0 -136 256 160"
    role="img"
    aria-label="The toast falls from Mr Pell’s hand."
  >
    <rect y="-136" width="256" height="160" fill="#fbe5a2" stroke="none"/>
    <rect y="-136" width="256" height="160" fill="url(#stripes)" stroke="none"/>
    if @fallen == 1.0 and now.is_won() { <Glory/> }
    <path d="M-2-6h260v32H-2z" fill="#8fb9ae"/>
    <g transform="translate(74 0)">
      if now.is_pell_up_ladder { <people.Ladder/> }
      <g transform="translate(0 {-@perch})"><people.Figure resident={:pell} now={now}/></g>
      if now.is_dog_startled {
        <g transform="translate(-36 -4) rotate(-24)"><people.Figure resident={:dog} now={now}/></g>
      } else if now.is_elbow_jogged {
        <g transform="translate(-22 {-34.0 - @perch})">
          <people.Figure resident={:pigeon} now={now}/>
        </g>
      }
    </g>
    <path d="M96 {@hand}Q141 {@hand - 28.0} 186 6" stroke="#b3362a" stroke-dasharray="1 6"/>
    <ellipse cx={@x} cy="12" rx={8.0 + 14.0 * @fallen} ry="6" fill="#3b2a2a30" stroke="none"/>
    // Stacked copies give the slice its thickness.
    for depth in [3.0, 1.5, 0.0] key "{depth}" {
      <g transform="translate({@x} {@y + depth}) rotate({@tilt}) scale(1 {0.55 * @facing})">
        <Slice is_butter_up={@facing > 0.0}/>
      </g>
    }
  </svg>
}

view Glory() {
  <g transform="translate(186 0)">
    <g class="glory" fill="#ffc933a0" stroke="none">
      for ray in 0..12 { <path d="M0 0l-30-260h60z" transform="rotate({ray * 30})"/> }
    </g>
  </g>
}
