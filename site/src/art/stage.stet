// The building at one minute of a morning, with everyone walking in from the minute before.
import ../rules/deeds { Deed }
import ../rules/morning { Morning }
import ../rules/places { Place }
import ../rules/residents { Resident }
import ../rules/scenes { Scene }
import ../rules/world { World }
import ./building { Building }
import ./geometry { Point, Spot }
import ./people
import ./symbols { DeedIcon }

const walk_ms = 460.0

pub view Stage(lived: Morning, has_spotlight: Bool = false) {
  live now = lived.now()
  live before = lived.a_minute_ago()

  // How far everyone has got with the walk that ends at this minute, from 0 to 1.
  var walked = (lived.now().minute, 1.0)
  live share = if @walked.0 == @now.minute { @walked.1 } else { 0.0 }

  // Madame has to reach the bath before she's drawn in it.
  live costumes = if @share < 1.0 and not residents.is_madame_bathing(@before) {
    @before
  } else {
    @now
  }

  task walk {
    restart on @now.minute

    if not Window.matches_media("(prefers-reduced-motion: reduce)") {
      began = await Window.next_frame()
      while @share < 1.0 {
        elapsed = (await Window.next_frame()) - began
        @walked = (@now.minute, min(1.0, elapsed / walk_ms))
      }
    }

    @walked = (@now.minute, 1.0)
  }

  <svg
    class="drawing"
    viewBox="0 0 {geometry.width} {geometry.height}"
    role="img"
    aria-label="The building. You’re {@now.you.located()}."
  >
    <Building now={@now}/>
    <LadderProp now={@now} before={@before} share={@share}/>
    for resident in Resident.all {
      to = geometry.spot_of(resident, @now) else continue
      <Walker
        name={resident.name}
        from={geometry.spot_of(resident, @before) else to}
        to={to}
        share={@share}
      >
        <people.Figure resident={resident} now={@costumes}/>
      </Walker>
    }
    <Walker
      name="you"
      from={geometry.your_spot(@before)}
      to={geometry.your_spot(@now)}
      share={@share}
    >
      if has_spotlight { <Spotlight/> }
      <people.You/>
      <Marker deed={lived.turns.last()?.step.deed else :wait}/>
    </Walker>
    <Smoke now={@now}/>
    if lived.turns.last() is some(turn) {
      for scene in turn.scenes { <Noise scene={scene} now={@now}/> }
    }
  </svg>
}

view Walker(name: Str, from: Spot, to: Spot, share: F64, children: view()) {
  live point = geometry.along(geometry.route(from, to), share)

  <g data-who={name} transform="translate({@point.x.to_fixed(0)} {@point.y.to_fixed(0)})">
    <g class.walking={from != to and share < 1.0}>children()</g>
  </g>
}

// This points you out, and shows what you've just done.
view Marker(deed: Deed) {
  <g class="marker" fill="#ffc933">
    <path d="M-6-96h12l-6 8z"/>
    if not deed.is_idle() {
      <circle cy="-109" r="16"/>
      <g transform="translate(-10 -119)"><DeedIcon deed={deed}/></g>
    }
  </g>
}

// This darkens all of the picture but a circle round its origin.
view Spotlight() {
  <radialGradient id="spotlight" gradientUnits="userSpaceOnUse" cx="0" cy="-44" r="150">
    <stop offset="0.6" stop-color="#24141c" stop-opacity="0"/>
    <stop offset="1" stop-color="#24141c" stop-opacity="0.5"/>
  </radialGradient>
  <circle r="1200" fill="url(#spotlight)" stroke="none"/>
}

view LadderProp(now: World, before: World, share: F64) {
  <Walker
    name="ladder"
    from={geometry.ladder_spot(before)}
    to={geometry.ladder_spot(now)}
    share={share}
  >
    <g class="ladder" class.carried={geometry.ladder_spot(now).up > 0.0}><people.Ladder/></g>
  </Walker>
}

// The smoke climbs the stairwell, and clears from the bottom once Gus has opened the door.
table is_smoky(place: Place, minute: Int) -> Bool {
  :bakery or :lobby | 17..=21 => true
  :first_landing    | 18..=22 => true
  :top_landing      | 19..=23 => true
  :roof             | 21..=24 => true
  _                 | _       => false
}

view Smoke(now: World) {
  for place in Place.all {
    if now.rolls != :burnt or not is_smoky(place, now.minute) { continue }
    frame = geometry.frame(place)
    <g transform="translate({frame.left + frame.width / 2.0} {frame.floor - 104.0})">
      <path
        class="smoke"
        d="M-84 14q-22-22 8-28q12-22 40-8q22-16 46-2q26-12 42 6q36-4 36 20q-6 20-34 12q-22 16-46 2q-26 14-48 0q-24 10-44-2z"
        fill="#5b525280"
        stroke="none"
      />
    </g>
  }
}

fn noise_point(scene: Scene, now: World) -> Point {
  spot = match scene {
    :rolls_ready | :rolls_burn => Spot { place: :bakery, across: 56.0 }
    :juno_leaves_door | :door_slams => Spot { place: :roof, across: 500.0 }
    else => geometry.spot_of(scene.star, now) else panic("a scene's star is out of the building")
  }

  Spot {
    ..spot,
    up: if scene.star is :dog | :pigeon {
      min(spot.up + 54.0, 128.0)
    } else if spot.up > 0.0 {
      146.0
    } else {
      104.0
    },
  }.point()
}

view Noise(scene: Scene, now: World) {
  live point = noise_point(scene, now)
  live half = scene.noise.char_count() * 5 + 2

  <g transform="translate({@point.x} {@point.y})">
    <g class="noise" class.loud={scene.noise == scene.noise.upper_ascii()}>
      <path d="M{-@half} -12H{@half}a12 12 0 0 1 0 24H6l-6 8-4-8H{-@half}a12 12 0 0 1 0-24z"/>
      <text class="sign" y="5" font-size="15">{scene.noise}</text>
    </g>
  </g>
}
