// Where things are in the picture of the building, which is seen from the side.
import ../rules/places { Place }
import ../rules/residents { Resident }
import ../rules/world { World }

pub const width = 960.0
pub const height = 600.0
pub const room_height = 138.0

const stair_foot = 422.0
const stair_head = 542.0
const ladder_height = 50.0

pub data Point { x: F64, y: F64 }

// `floor` is the y of the floorboards.
pub data Frame { left: F64, width: F64, floor: F64, height: F64 }

fn floor_level(floor: Int) -> F64 { 572.0 - 148.0 * F64(floor) }

pub fn frame(place: Place) -> Frame {
  room = Frame { left: 44.0, width: 300.0, floor: floor_level(place.floor), height: room_height }
  match place {
    :roof => Frame { ..room, width: 872.0, height: 120.0 }
    :home | :kitchen | :bakery => room
    :top_landing | :first_landing | :lobby => Frame { ..room, left: 352.0, width: 256.0 }
    :salon | :bedroom | :boiler_room => Frame { ..room, left: 616.0 }
  }
}

// A spot to stand on, measured from a room's bottom left corner.
pub data Spot { place: Place, across: F64, up: F64 = 0.0 }

pub fn Spot.point(self) -> Point {
  Point { x: frame(@place).left + @across, y: frame(@place).floor - @up }
}

// Everyone has a mark of their own in each room, so that nobody hides anybody else.
table your_mark(place: Place) -> F64 {
  :roof               => 425.0
  :kitchen or :bakery => 270.0
  :salon or :bedroom  => 36.0
  :boiler_room        => 180.0
  else                => 174.0
}

table mark(resident: Resident, place: Place) -> F64 {
  :pell   | :kitchen            => 146.0
  :pell   | _                   => 224.0
  :madame | _                   => 128.0
  :gus    | :roof               => 590.0
  :gus    | :kitchen or :bakery => 226.0
  :gus    | :boiler_room        => 130.0
  :gus    | _                   => 76.0
  :baker  | :bakery             => 118.0
  :baker  | _                   => 80.0
  :juno   | :roof               => 378.0
  :juno   | :bedroom or :bakery => 176.0
  :juno   | _                   => 108.0
  :dot    | _                   => 220.0
  :dog    | :kitchen            => 196.0
  :dog    | _                   => 32.0
  :pigeon | :roof               => 338.0
  :pigeon | _                   => 40.0
}

pub fn your_spot(now: World) -> Spot { Spot { place: now.you, across: your_mark(now.you) } }

table ladder_mark(place: Place) -> F64 {
  :kitchen           => 176.0
  :salon or :bedroom => 84.0
  :roof              => 190.0
  else               => 32.0
}

// The ladder is off the ground only while someone's carrying it.
pub fn ladder_spot(now: World) -> Spot {
  place = residents.ladder_place(now)
  match now.ladder {
    :with_you => Spot { place, across: your_mark(place) - 30.0, up: 22.0 }
    :with_gus if place != :boiler_room => Spot { place, across: mark(:gus, place) - 30.0, up: 22.0 }
    else => Spot { place, across: ladder_mark(place) }
  }
}

pub fn spot_of(resident: Resident, now: World) -> Spot? {
  place = try resident.place(now)
  usual = Spot { place, across: mark(resident, place) }
  up_ladder = Spot { place, across: ladder_mark(place), up: ladder_height }
  match resident {
    :pell if now.is_pell_up_ladder => up_ladder
    :gus if place == :lobby and now.ladder == :standing(:lobby) => up_ladder
    :madame if residents.is_madame_bathing(now) => Spot { place, across: 238.0 }
    :pigeon if place == :kitchen => pigeon_perch(now)
    else => usual
  }
}

// He waits on the windowsill, and moves to the elbow if Biscuit doesn't get there first.
fn pigeon_perch(now: World) -> Spot {
  if now.is_dog_startled or not now.is_elbow_jogged {
    return Spot { place: :kitchen, across: 40.0, up: 52.0 }
  }

  if now.is_pell_up_ladder {
    Spot { place: :kitchen, across: 200.0, up: 82.0 }
  } else {
    Spot { place: :kitchen, across: 170.0, up: 32.0 }
  }
}

// The corners of a minute's walk, which takes the stairs if it changes floors.
pub fn route(from: Spot, to: Spot) -> List<Point> {
  if from.place.floor == to.place.floor { return [from.point(), to.point()] }
  is_up = to.place.floor > from.place.floor
  [
    from.point(),
    Point { x: if is_up { stair_foot } else { stair_head }, y: frame(from.place).floor },
    Point { x: if is_up { stair_head } else { stair_foot }, y: frame(to.place).floor },
    to.point(),
  ]
}

fn distance(a: Point, b: Point) -> F64 {
  ((a.x - b.x) * (a.x - b.x) + (a.y - b.y) * (a.y - b.y)).sqrt()
}

// The point that's a `share` of the way along, from 0 to 1.
pub fn along(corners: [Point], share: F64) -> Point {
  legs = List.filled_by(corners.size - 1, i => distance(corners[i], corners[i + 1]))
  var left = legs.sum() * share
  for i, leg in legs {
    if left < leg {
      (a, b) = (corners[i], corners[i + 1])
      return Point { x: a.x + (b.x - a.x) * left / leg, y: a.y + (b.y - a.y) * left / leg }
    }

    left -= leg
  }

  corners[corners.size - 1]
}

test "a walk downstairs goes by the stairs" {
  corners =
    route(Spot { place: :top_landing, across: 190.0 }, Spot { place: :first_landing, across: 70.0 })
  expect along(corners, 0.0) == Point { x: 542.0, y: 276.0 }
  expect along(corners, 0.5) == Point { x: 482.0, y: 350.0 }
  expect along(corners, 1.0) == Point { x: 422.0, y: 424.0 }
}
