// The cast. Each stands on the origin, and a head is drawn round it.
import ../rules/residents { Resident }
import ../rules/world { World }
import ./flats
import ./toast { Slice }

const your_skin: Literal = "#dba578"

table skin(resident: Resident) -> Literal {
  :baker => "#8d5a3b"
  :juno  => "#b57a50"
  :gus   => "#e8b08c"
  else   => "#f6d0b1"
}

view Face(color: Literal) {
  <circle r="13" fill={color}/>
  <path d="M-4.5-1v1M4.5-1v1" stroke-width="2.6"/>
  <path d="M-3 6q3 2.5 6 0" stroke-width="1.2"/>
}

pub view YourHead() {
  <Face color={your_skin}/>
  <path
    d="M-13-1q-4-12 3-14l-1-5 6 3 4-6 3 6 7-2-1 5q7 4 5 13q-3-7-8-7q-12 3-14-1z"
    fill="#5a3825"
  />
}

pub view Head(resident: Resident) {
  match resident {
    :pell => {
      <path d="M-10-8q-11 0-6 10h5M10-8q11 0 6 10h-5" fill="#fff"/>
      <Face color={skin(resident)}/>
      <path d="M-1-1a4 4 0 1 0 0 1h2a4 4 0 1 0 0-1" stroke-width="1"/>
      <path d="M-7 8q2-6 7-3q5-3 7 3q-7 0-7-1q0 1-7 1z" fill="#fff" stroke-width="1"/>
    }
    :madame => {
      <path d="M-13 4q-8-12 3-18q-2-14 10-14t10 14q11 6 3 18z" fill="#b8432f"/>
      <Face color={skin(resident)}/>
      <path d="M-13-2q0-13 13-12q13-1 13 12q-9-1-13-8q-4 7-13 8z" fill="#b8432f"/>
      <ellipse cy="7" rx="3" ry="2.5" fill="#c2304f" stroke-width="1"/>
    }
    :gus => {
      <Face color={skin(resident)}/>
      <path d="M-13 1q2 17 13 16q11 1 13-16q-5 5-9 3h-8q-4 2-9-3zM-3 8h6" fill="#8b8178"/>
      <path d="M-17-5l4-3q2-9 14-8t13 11z" fill="#5d6b52"/>
    }
    :baker => {
      <Face color={skin(resident)}/>
      <path d="M-11-7v-9q-9-10 3-12q8-8 16 0q12 2 3 12v9z" fill="#fff"/>
      <path d="M-13 6h0M13 6h0" stroke="#ffd95e" stroke-width="5"/>
    }
    :juno => {
      <circle cx="-13" cy="-11" r="7" fill="#33221f"/>
      <circle cx="13" cy="-11" r="7" fill="#33221f"/>
      <Face color={skin(resident)}/>
      <path d="M-13-2q1-12 13-12t13 12q-6-6-13-6t-13 6z" fill="#33221f"/>
    }
    :dot => {
      <path d="M-13-6q-6 12-2 18h30q4-6-2-18z" fill="#e8c060"/>
      <Face color={skin(resident)}/>
      <path d="M-18-5l6-3-2-9h28l-1 12z" fill="#33486b"/>
    }
    :dog => {
      <path d="M-10 0q0-11 10-10q6 0 9 6l9 3q1 8-12 9q-16 3-16-8z" fill="#b5683a"/>
      <path d="M-5-9q-10 0-9 17q5 6 9-1q3-8 0-16z" fill="#6e3c22"/>
      <path d="M4-3h0M18 0h0" stroke-width="3.5"/>
    }
    :pigeon => {
      <path d="M-9 14v-14a9 9 0 0 1 18 0l2 14z" fill="#9aa5b8"/>
      <path d="M-8 9h17" stroke="#5aa58f" stroke-width="4" stroke-linecap="butt"/>
      <path d="M8-3l8 4-7 2z" fill="#ffb347"/>
      <path d="M2-2h0" stroke-width="3.5"/>
    }
  }
}

pub view Portrait(resident: Resident) {
  <svg class="drawing portrait" viewBox="-21 -23 42 42" aria-hidden="true">
    <Head resident={resident}/>
  </svg>
}

view Body(
  coat: Literal,
  hands: Literal,
  girth: Int = 12,
  hem: Int = 18,
  left_shoe: Literal = "#3b2a2a",
  right_shoe: Literal = "#3b2a2a",
) {
  <g class="leg">
    <path d="M-5-20v17" stroke-width="5"/><path d="M-5-2h-4" stroke={left_shoe} stroke-width="5"/>
  </g>
  <g class="leg other">
    <path d="M5-20v17" stroke-width="5"/><path d="M5-2h4" stroke={right_shoe} stroke-width="5"/>
  </g>
  for side in [-1, 1] {
    <g transform="scale({side} 1)">
      <circle cx={girth + 4} cy="-25" r="3.2" fill={hands}/>
      <path d="M7-48Q{girth + 6} -46 {girth + 7} -28h-7z" fill={coat}/>
    </g>
  }
  <path d="M-7-49Q{-girth} -44 {-girth} {-hem}H{girth}Q{girth} -44 7-49z" fill={coat}/>
}

pub view You() {
  <Body coat="#ffc933" hands={your_skin} hem={13} left_shoe="#e58aa0" right_shoe="#e58aa0"/>
  <path d="M-6-48l8 18M6-48l-6 13M-11-29h22M2-29l-3 9M2-29l4 8" stroke-width="1.2"/>
  <g transform="translate(0 -60)"><YourHead/></g>
}

pub view Figure(resident: Resident, now: World) {
  match resident {
    :dog => <Dog/>
    :pigeon => <Pigeon/>
    :madame if residents.is_madame_bathing(now) => <Bather/>
    else => <g transform={if resident == :juno { "scale(0.78)" } else { "scale(1)" }}>
      <Clothes resident={resident} now={now}/>
      <g transform="translate(0 -60)"><Head resident={resident}/></g>
    </g>
  }
}

view Clothes(resident: Resident, now: World) {
  live hands = skin(resident)

  match resident {
    :pell => {
      <Body coat="#6f9a72" hands={@hands} girth={11}/>
      <path d="M0-37h0M0-31h0M0-25h0" stroke-width="2.5"/>
      <path d="M-6-47v7l12-7v7z" fill="#d9534a" stroke-width="1"/>
      if now.minute == 38 {
        <g transform="translate(-21 -31) scale(0.5)"><Slice is_butter_up={true}/></g>
      }
      if now.minute == 39 {
        <g transform="translate(-32 -68) rotate(-35) scale(0.6)"><Slice is_butter_up={true}/></g>
      }
    }
    :madame => {
      <Body coat="#7d4a8f" hands={@hands} girth={17} hem={6}/>
      <path d="M-8-46q8 18 16 0" stroke="#fff" stroke-width="3" stroke-dasharray="0 4"/>
    }
    :gus => {
      <Body coat="#4f7aa3" hands={@hands} girth={15} hem={16}/>
      <path d="M-6-35h12v9h-12z" stroke-width="1"/>
    }
    :baker => {
      <Body coat="#e8836b" hands={@hands} girth={15} hem={11}/>
      <path d="M-6-42h12l5 29h-22z" fill="#fff"/>
    }
    :juno => <Body
      coat="#2f9c95"
      hands={@hands}
      right_shoe="#d9534a"
      left_shoe={if now.shoe is :under_dog | :with_you { "#fff" } else { "#d9534a" }}
    />
    else => {
      <Body coat="#d9534a" hands={@hands}/>
      if not now.is_parcel_signed_for {
        <path d="M-13-36h26v18h-26zM0-36v18M-13-27h26" fill="#d9bf9c"/>
      }
    }
  }
}

view Bather() {
  <g transform="translate(-18 -54)"><Head resident={:madame}/></g>
  <path
    d="M-46-36q0-12 11-8q6-4 14 2q8-6 15-2q8-12 17-2q10-8 16 2q14-4 16 8z"
    fill="#fff"
    stroke="#9cc4d4"
  />
  <g transform="translate(-238 0)"><flats.Bathtub/></g>
  <path class="song" d="M10-66a3 3 0 1 1 0-1v-14l12-3v14a3 3 0 1 1 0-1v-10l-12 3z" fill="#3b2a2a"/>
}

view Dog() {
  <path class="tail" d="M-19-16q-7-2-7-11" stroke-width="3"/>
  <path d="M-14-8v7h3M9-8v7h3" stroke-width="4"/>
  <rect x="-21" y="-21" width="38" height="15" rx="7.5" fill="#b5683a"/>
  <g transform="translate(16 -23) scale(0.8)"><Head resident={:dog}/></g>
}

view Pigeon() {
  <path d="M-2-6v6M3-6v6" stroke="#d9534a"/>
  <g class="peck"><g transform="translate(6 -24) scale(0.6)"><Head resident={:pigeon}/></g></g>
  <path d="M-19-17l15 1q8-3 16-1q2 13-12 12q-10 0-19-12z" fill="#9aa5b8"/>
  <path d="M-7-13q7 7 13-1" stroke-width="1"/>
}

pub view Ladder() {
  live rungs = "M-15 0l8-49h14l8 49M-13-12h26M-11-25h22M-9-37h18"

  <path d={@rungs} stroke-width="6"/>
  <path d={@rungs} stroke="#e3b36b" stroke-width="3"/>
}
