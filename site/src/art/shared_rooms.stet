// The furniture of the roof, the stairwell and the ground floor.
import ../rules/world { World }

pub view Roof(now: World) {
  <path d="M44-54v-14h12v14M64-54v-18h12v18" fill="#c9744d"/>
  <path d="M38 0v-48h44v48zM34-48v-7h52v7z" fill="#a85a48"/>
  <path d="M240 0v-18M300 0v-18" stroke-width="3"/>
  <rect x="234" y="-56" width="72" height="38" fill="#8fb9ae"/>
  <path d="M226-56l44-22 44 22z" fill="#a85a48"/>
  <path d="M246-24v-14a8 8 0 0 1 16 0v14zM278-24v-14a8 8 0 0 1 16 0v14z" fill="#4a3a3a"/>
  <path d="M650 0v-72M830 0v-72" stroke-width="3"/>
  <path d="M650-68q90 18 180 0"/>
  <path d="M672-64l32 4 6 10-8 3-2 19-26-3 2-19-8-4z" fill="#fffaf0"/>
  <path d="M724-59h40l3 32h-17l-6-18-6 18h-17z" fill="#e58aa0"/>
  <path d="M786-61l8-1 2 16 7 3-2 7-13-5z" fill="#e0a93e"/>
  <path d="M464 0v-82h72v82z" fill="#c98a6b"/>
  <path d="M458-82l6-10h72l6 10z" fill="#6b5560"/>
  <rect x="480" y="-70" width="40" height="70" fill="#4a3a3a"/>
  <g class="roof-door" class.open={now.is_roof_door_open}>
    <rect x="480" y="-70" width="40" height="70" fill="#d9534a"/>
    <path d="M487-62h26v22h-26zM487-28h26v20h-26z" stroke-width="1"/>
    <circle cx="486" cy="-34" r="2" fill="#ffd95e"/>
  </g>
}

view Stairs() {
  <g stroke="#a58c74">
    <path d="M62 0{"v-12.33h10".repeat(11)}v-2h24L84 0z" fill="#d9bf9c"/>
    <path d="M60 0v-36l83-101M82-25v-38M102-50v-37M122-74v-38M142-99v-37"/>
  </g>
}

pub view TopLanding() {
  <Stairs/>
  <path
    d="M28-20q-24-16-16-32q12 8 15 24q-4-30 6-38q6 14-2 38q6-18 18-18q0 16-18 26z"
    fill="#6aa36f"
  />
  <path d="M17-21h24l-4 21h-16z" fill="#c9744d"/>
  <rect x="249" y="-88" width="7" height="88" fill="#9c3f63"/>
}

pub view FirstLanding() {
  <Stairs/>
  <rect y="-88" width="7" height="88" fill="#6aa36f"/>
  <rect x="249" y="-88" width="7" height="88" fill="#5f8fb8"/>
  <rect x="8" y="-3" width="52" height="3" fill="#d9534a"/>
  <rect x="198" y="-104" width="40" height="30" fill="#dff1f7" stroke="#a8703f" stroke-width="3"/>
  <path d="M207-84h22l-4 5h-14zM218-86v-13l9 13z" fill="#fffaf0" stroke-width="1"/>
}

pub view Lobby(now: World) {
  <Stairs/>
  <path d="M52-138v14"/>
  <circle cx="52" cy="-119" r="5" fill="#fffaf0"/>
  <path d="M196 0v-80a25 25 0 0 1 50 0v80z" fill="#dff1f7"/>
  <path d="M196-80h50M221-80v-25M221-80l-17-18M221-80l17-18"/>
  if now.minute < 37 {
    <rect x="196" y="-80" width="50" height="80" fill="#33665f"/>
    <rect x="211" y="-42" width="20" height="5" fill="#e0a93e"/>
  } else {
    <path d="M246 0v-80l9-6v86z" fill="#33665f"/>
  }
  <path d="M146-58h40v24h-40zM166-58v24M146-46h40" fill="#e8c880" stroke="#a58c74"/>
}

pub view Bakery(now: World) {
  <path d="M40-80v-58h24v58" fill="#a85a48"/>
  <path d="M10 0v-58a42 34 0 0 1 84 0v58z" fill="#c9744d"/>
  <path
    d="M24-30v-18a28 22 0 0 1 56 0v18z"
    fill={if now.rolls == :baking { "#ffb347" } else { "#7b6660" }}
  />
  <path d="M20-28h64" stroke-width="4"/>
  <rect x="142" y="-34" width="72" height="34" fill="#8fb9ae"/>
  <rect x="138" y="-39" width="80" height="5" fill="#fffaf0"/>
  <g
    class="rolls {now.rolls.name}"
    transform={if now.rolls == :saved { "translate(154 -49)" } else { "translate(28 -40)" }}
  >
    for i in 0..3 {
      <rect
        x={i * 17}
        width="14"
        height="9"
        rx="4"
        fill={if now.rolls == :burnt { "#2a2020" } else { "#e3a857" }}
      />
    }
  </g>
  <path d="M140-92h140" stroke-width="3"/>
  for i in 0..4 {
    <path d="M{146 + i * 33} -94a14 15 0 0 1 28 0zm8-5l3-5m4 5l3-5" fill="#d99a4e"/>
  }
}

pub view BoilerRoom(now: World) {
  live is_lit = now.boiler_lit_at is not none

  <path
    d="M250-104v-32M230-102v-14H120v-20"
    stroke={if @is_lit { "#d9534a" } else { "#6f8796" }}
    stroke-width="6"
  />
  <path d="M220 0v-10M276 0v-10" stroke-width="5"/>
  <rect x="210" y="-106" width="76" height="98" rx="20" fill="#c9824d"/>
  <path d="M210-54h76M210-88h76" stroke-dasharray="0 7" stroke-width="2.5"/>
  <circle cx="248" cy="-72" r="11" fill="#fffaf0"/>
  <path d="M248-72l{if @is_lit { 6 } else { -7 }} -5" stroke="#d9534a"/>
  <rect x="232" y="-44" width="32" height="26" rx="4" fill="#4a3a3a"/>
  if @is_lit {
    <path
      class="flame"
      d="M238-20q-3-9 4-14l2 5q1-9 6-12q0 8 6 11q4 5 1 10z"
      fill="#ffb347"
      stroke="none"
    />
  }
  <path d="M217-30q6 3 2 10" stroke-width="1"/>
  <path d="M76-20l14-62" stroke="#a8703f" stroke-width="3"/>
  <path d="M66-22h26l-3 22h-20z" fill="#8fa3ad"/>
  <rect x="122" y="-107" width="72" height="17" fill="#fffaf0"/>
  <text class="sign" x="158" y="-95" font-size="9">"NO KICKING"</text>
}
