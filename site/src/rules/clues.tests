// Each time in the notebook is found by playing, and then looked for in the note. A deed's time is
// the minute at which it began, since that's what the clock, the diary and the timeline show.
import ./clock
import ./morning { Morning }
import ./residents { Resident }
import ./scenes { Scene }
import ./scripts { Direction, chances, deadline, lived_out, minute_of, played, with_shoe }

const numbers: List<Text> = [
  "no", "one", "two", "three", "four", "five", "six", "seven", "eight", "nine", "ten", "eleven",
]

fn time_of(scene: Scene, lived: Morning) -> Text {
  clock.time(minute_of(scene, lived) else panic("the scene didn't happen"))
}

test "Madame meets the post if the boiler is kicked by the notebook's time, and no later" {
  latest = deadline([:go(:boiler_room)], :kick_boiler, :madame_signs)
  expect note(:late_bath).contains("by {latest}")
}

test "Juno feeds the Colonel if she's given her shoe by the notebook's time, and no later" {
  latest = deadline(with_shoe + [:go(:bedroom)], :return_shoe, :juno_feeds)
  expect note(:juno_feeds).contains("by {latest}")
}

test "Juno leaves the roof as long after she's given her shoe as the notebook says" {
  visit = with_shoe + [:go(:bedroom)]
  for given in chances(visit, :return_shoe) {
    lived = lived_out(visit + [:until(given), :act(:return_shoe)])
    left = minute_of(:juno_leaves_door, lived) else panic("she never left")
    expect note(:juno_leaves_door).lower_ascii().starts_with("{numbers[left - given]} minutes")
    expect Resident.juno.place(lived.at(left - 1)) == :roof
    expect Resident.juno.place(lived.at(left)) != :roof and lived.at(left).is_roof_door_open
  }
}

test "Mr Pell is out when the notebook says, whenever the boiler is kicked" {
  for kicked in chances([:go(:boiler_room)], :kick_boiler) {
    lived = lived_out([:go(:boiler_room), :until(kicked), :act(:kick_boiler)])
    bath = minute_of(:bath_begins, lived) else panic("there was no bath")
    out = lived.turns.filter(turn => Resident.pell.place(turn.world) != :kitchen)
    words = note(:pell_listens).lower_ascii()
    expect words.starts_with("{numbers[out[0].world.minute - bath]} minutes into")
    expect words.contains("for {numbers[out.size]} minutes")
  }
}

test "the rolls are ready and burn when the notebook says" {
  minutes = chances([:go(:bakery)], :rescue_rolls)
  burnt = time_of(:rolls_burn, lived_out([]))
  expect note(:rolls_burn).contains("ready at {clock.time(minutes[0])} and burn at {burnt}")
  expect clock.time(minutes[0] + minutes.size) == burnt
}

test "Gus takes tea for as long after it's ready as the notebook says" {
  brewed: List<Direction> = [:until(25), :act(:make_tea)]
  minutes = chances(brewed + [:go(:boiler_room)], :trade_tea)
  kept_for = minutes[minutes.size - 1] - played(brewed).now().minute
  expect note(:gus_loves_tea).contains("for {numbers[kept_for]} minutes")
}

test "what happens at a fixed time happens at the notebook's" {
  usual = lived_out([])
  quiet = lived_out(scripts.with_roll + [:go(:lobby), :until(37), :act(:sign_for_parcel)])
  expect note(:dog_jogs).contains(time_of(:dog_jogs, usual))
  expect note(:pigeon_jogs).contains(time_of(:pigeon_jogs, quiet))
  expect note(:dog_hates_noise).contains(time_of(:dog_startles, usual))
  expect note(:buzzer).contains("parcel at {time_of(:post_arrives, usual)}")
  expect note(:buzzer).contains("buzzes at {time_of(:dot_buzzes, usual)}")
  expect note(:draught).contains(time_of(:door_slams, usual))
  expect note(:gus_airs).contains(time_of(:gus_airs, usual))
  expect note(:pell_is_proud).contains(time_of(:pell_climbs, played(scripts.sneaky)))
}
