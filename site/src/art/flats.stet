// The furniture of the four flats.
import ../rules/world { World }

view Pane(x: Int, curtain: Literal) {
  <g transform="translate({x} -52)">
    <rect y="-54" width="52" height="54" fill="#dff1f7"/>
    <path d="M26 0v-54M0-27h52"/>
    <path d="M-3-57h18q-2 26-18 38zM55-57h-18q2 26 18 38z" fill={curtain}/>
    <rect x="-5" width="62" height="5" rx="1" fill="#fffaf0"/>
  </g>
}

pub view Home() {
  <Pane x={132} curtain="#e8836b"/>
  <rect x="46" y="-98" width="34" height="38" fill="#fffaf0"/>
  <rect x="46" y="-98" width="34" height="10" fill="#d9534a"/>
  <text class="sign" x="63" y="-70" font-size="11">"TUE"</text>
  <path d="M12 0v-52a5 5 0 0 1 9 0v52zM112 0v-34a4 4 0 0 1 8 0v34z" fill="#a8703f"/>
  <rect x="21" y="-26" width="91" height="15" fill="#fffaf0"/>
  <rect x="23" y="-37" width="26" height="12" rx="6" fill="#fffaf0"/>
  <path d="M48-11v-18q14-14 28-5t36 2v21z" fill="#5f8fb8"/>
  <rect x="218" y="-36" width="70" height="36" fill="#f5ecd9"/>
  <path d="M253-36v36M247-20v5M259-20v5"/>
  <rect x="214" y="-41" width="78" height="5" fill="#a8703f"/>
  <path d="M236-59q9-15 18 0"/>
  <path d="M232-41q-2-6 0-10l-8-9 11 4q10-9 20 0q5 7 3 15z" fill="#d9534a"/>
  <path d="M270-52h11v11h-11zM281-50q6 3 0 6" fill="#fffaf0"/>
  <path d="M222-88h62" stroke-width="3"/>
  <path d="M228-90v-17h7v17zM235-90v-21h8v21z" fill="#e0a93e"/>
  <path d="M266-99q-12-12-2-15q4 6 4 12q2-14 11-10q0 8-9 13z" fill="#6aa36f"/>
  <path d="M261-99h14l-2 9h-10z" fill="#c9744d"/>
}

pub view Salon() {
  <ellipse cx="130" cy="-2" rx="66" ry="3" fill="#9c3f63"/>
  <ellipse cx="164" cy="-88" rx="17" ry="23" fill="#e0a93e"/>
  <ellipse cx="164" cy="-88" rx="12" ry="18" fill="#e6f3f7"/>
  <path d="M158-88l9-9M161-81l9-9" stroke="#fff"/>
  <path d="M68 0l4-30M94 0l-4-30"/>
  <rect x="66" y="-42" width="30" height="13" rx="2" fill="#7d4a2d"/>
  <path d="M76-42q-8-18 6-26l6-20q18 6 18 24l-20 2q-9 6-5 20z" fill="#e0a93e"/>
  <path d="M286-34v-68q0-12-14-12h-14v7" stroke-width="3"/>
  <path d="M248-100q10-14 20 0z" fill="#e0a93e"/>
  <Bathtub/>
}

pub view Bathtub() {
  <path d="M206-8l-5 8h9l5-7M270-8l5 8h-9l-5-7" fill="#e0a93e"/>
  <path d="M192-33h92q0 28-26 28h-40q-26 0-26-28z" fill="#fffaf0"/>
  <rect x="188" y="-38" width="100" height="6" rx="3" fill="#fffaf0"/>
}

pub view Kitchen(now: World) {
  live shown_minute = if now.is_clock_wrong { now.minute - 10 } else { now.minute }

  <Pane x={16} curtain="#6aa36f"/>
  <path d="M56 0v-32M116 0v-32" stroke-width="4"/>
  <path d="M46-36h80l3 13h-86z" fill="#fffaf0"/>
  <path
    d="M56-35l-1 11M71-35v11M86-35v11M101-35v11M116-35l1 11"
    stroke="#d9534a"
    stroke-width="5"
    stroke-linecap="butt"
  />
  if 36 <= now.minute <= 37 {
    <rect class="popped" x="92" y="-67" width="18" height="16" rx="4" fill="#d99a4e"/>
  }
  <path d="M86-36v-12q0-7 7-7h16q7 0 7 7v12z" fill="#cfd8dc"/>
  <path d="M92-48v7" stroke="#fff"/>
  <rect x="62" y="-42" width="15" height="6" rx="1" fill="#ffd95e"/>
  <g transform="translate(222 -112)">
    <path d="M-7 14h14v18l-7 5-7-5z" fill="#7d4a2d"/>
    <circle cy="27" r="3" fill="#e0a93e"/>
    <circle r="19" fill="#7d4a2d"/>
    <circle r="15" fill="#fffaf0"/>
    <path d="M0 0v-8" stroke-width="2.5" transform="rotate({240 + @shown_minute / 2})"/>
    <path class="minute-hand" d="M0 0v-12" transform="rotate({6 * @shown_minute})"/>
  </g>
  <rect x="260" y="-116" width="24" height="28" fill="#fffaf0"/>
  <path d="M272-95l-6-7a3.5 3.5 0 0 1 6-4a3.5 3.5 0 0 1 6 4z" fill="#e58aa0" stroke-width="1"/>
}

pub view Bedroom() {
  <g transform="rotate(-2 110 -70)">
    <rect x="68" y="-104" width="84" height="62" fill="#fffaf0"/>
    <text class="sign" x="110" y="-91" font-size="9">"TOAST: WHY?"</text>
    <path d="M76-48v-30h16M76-48h68"/>
    <path d="M96-80q30 0 38 24" stroke="#d9534a" stroke-dasharray="2 4"/>
    <path d="M82-82h10M110-81l7 7M127-72v9M130-52h10" stroke="#c98634" stroke-width="4"/>
  </g>
  <path d="M206 0v-104M290 0v-104" stroke-width="4"/>
  <path d="M208-26h80v12h-80zM208-82h80v12h-80z" fill="#fffaf0"/>
  <path d="M208-30h56v16h-56z" fill="#6aa36f"/>
  <path d="M208-87h56v17h-56z" fill="#e8836b"/>
  <path d="M228 0v-70M206-14h22M206-42h22M206-56h22"/>
  <path d="M182-138v18"/>
  <circle cx="182" cy="-112" r="8" fill="#e0a93e"/>
  <path d="M175-115q-14 7 0 7t22-8q-2-2-8-1"/>
  <path d="M86 0v-7h30v7zM90-7v-6h24v6z" fill="#5f8fb8"/>
  <circle cx="134" cy="-8" r="8" fill="#d9534a"/>
}
