// The building, and how long it takes to get about in it.

pub table Place | floor: Int | title: Str          | phrase: Str {
  roof          | 3          | "Roof"              | "the roof"
  home          | 2          | "Your flat"         | "your flat"
  top_landing   | 2          | "Top landing"       | "the top landing"
  salon         | 2          | "Madame’s flat"     | "Madame’s flat"
  kitchen       | 1          | "Mr Pell’s kitchen" | "Mr Pell’s kitchen"
  first_landing | 1          | "First landing"     | "the first landing"
  bedroom       | 1          | "Juno’s room"       | "Juno’s room"
  bakery        | 0          | "Bakery"            | "the bakery"
  lobby         | 0          | "Lobby"             | "the lobby"
  boiler_room   | 0          | "Boiler room"       | "the boiler room"
}

// Gives "on the roof" or "in the lobby".
pub fn Place.located(self) -> Text {
  if self is :roof | :top_landing | :first_landing { "on {@phrase}" } else { "in {@phrase}" }
}

table stairs_on(floor: Int) -> Place {
  0    => :lobby
  1    => :first_landing
  2    => :top_landing
  else => :roof
}

// A walk takes a minute for each floor, and a minute if it stays on one.
pub fn Place.minutes_to(self, goal: Place) -> Int {
  claim 0 <= result <= 3
  claim (result == 0) == (self == goal)

  if self == goal { 0 } else { max(1, (@floor - goal.floor).abs()) }
}

// Where one minute of walking to `goal` ends.
pub fn Place.toward(self, goal: Place) -> Place {
  claim @minutes_to(result) <= 1
  claim result.minutes_to(goal) == max(0, @minutes_to(goal) - 1)

  if @minutes_to(goal) <= 1 { return goal }
  stairs_on(if goal.floor > @floor { @floor + 1 } else { @floor - 1 })
}

expect Place.bakery.minutes_to(:boiler_room) == 1
expect Place.bakery.minutes_to(:roof) == 3
expect Place.home.toward(:bakery) == :first_landing
