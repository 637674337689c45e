// The building with nobody in it. Each room is drawn from its own bottom left corner.
import ../rules/places { Place }
import ../rules/world { World }
import ./flats
import ./geometry
import ./shared_rooms

pub view Building(now: World) {
  <Street/>
  <rect x="34" y="128" width="892" height="454" fill="#8c4a3c"/>
  for place in Place.all {
    frame = geometry.frame(place)
    <g transform="translate({frame.left} {frame.floor})">
      if place != :roof { <Walls place={place} width={frame.width}/> }
      <Furniture place={place} now={now}/>
    </g>
  }
  <rect x="26" y="128" width="908" height="10" rx="2" fill="#e9d8bd"/>
}

view Street() {
  <defs>
    <linearGradient id="sky" x2="0" y2="1">
      <stop offset="0" stop-color="#a5d3e3"/>
      <stop offset="0.25" stop-color="#fdeccb"/>
    </linearGradient>
    <pattern id="stripes" width="20" height="20" patternUnits="userSpaceOnUse">
      <rect width="9" height="20" fill="#ffffff38" stroke="none"/>
    </pattern>
    <pattern id="dots" width="22" height="22" patternUnits="userSpaceOnUse">
      <path d="M5 5h0M16 16h0" stroke="#ffffff80" stroke-width="4"/>
    </pattern>
    <pattern id="bricks" width="36" height="24" patternUnits="userSpaceOnUse">
      <path d="M0 1h36M0 13h36M9 1v12M27 13v12" stroke="#3b2a2a1c" stroke-width="1"/>
    </pattern>
  </defs>
  <g stroke="none">
    <rect width={geometry.width} height={geometry.height} fill="url(#sky)"/>
    <circle cx="200" cy="84" r="54" fill="#fff3c480"/>
    <circle cx="200" cy="84" r="34" fill="#ffd95e"/>
    <path
      class="clouds"
      fill="#ffffffd0"
      d="M380 44a13 13 0 0 1 16-14a20 20 0 0 1 38-2a14 14 0 0 1 20 16zM760 32a10 10 0 0 1 13-11a16 16 0 0 1 30-1a11 11 0 0 1 16 12z"
    />
    <path
      fill="#dcc6c0"
      d="M0 600V96h60v14h90V98h70v16h130V92l24-18 24 18v22h230V100h64v12h70V86h14V70l8-22 8 22v16h14v22h80V90h76v510z"
    />
    <rect y="582" width={geometry.width} height="18" fill="#a79c94"/>
  </g>
}

table wall_color(place: Place) -> Literal {
  :home        => "#bfdcd6"
  :salon       => "#eebcc4"
  :kitchen     => "#fbe5a2"
  :bedroom     => "#c3d0f0"
  :bakery      => "#f9d9bb"
  :boiler_room => "#bcbfb6"
  else         => "#f0e4cf"
}

table wallpaper(place: Place) -> Literal {
  :salon or :bedroom      => "url(#dots)"
  :bakery or :boiler_room => "url(#bricks)"
  else                    => "url(#stripes)"
}

view Walls(place: Place, width: F64) {
  <rect
    y={-geometry.room_height}
    width={width}
    height={geometry.room_height}
    fill={wall_color(place)}
  />
  <rect
    y={-geometry.room_height}
    width={width}
    height={geometry.room_height}
    fill={wallpaper(place)}
  />
  <rect y="-9" width={width} height="9" fill="#3b2a2a22" stroke="none"/>
}

view Furniture(place: Place, now: World) {
  match place {
    :roof => <shared_rooms.Roof now={now}/>
    :home => <flats.Home/>
    :salon => <flats.Salon/>
    :kitchen => <flats.Kitchen now={now}/>
    :bedroom => <flats.Bedroom/>
    :top_landing => <shared_rooms.TopLanding/>
    :first_landing => <shared_rooms.FirstLanding/>
    :lobby => <shared_rooms.Lobby now={now}/>
    :bakery => <shared_rooms.Bakery now={now}/>
    :boiler_room => <shared_rooms.BoilerRoom now={now}/>
  }
}
