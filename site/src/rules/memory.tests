import ./scripts { Direction }

fn live_through(edit knowledge: Knowledge, script: [Direction]) {
  var lived = Morning()
  for step in scripts.steps_of(script) {
    expect lived.attempt(step) is none
    _ = knowledge.observe(lived, lived.turns.size - 1)
  }
}

test "from another room you hear when and where, but learn nothing" {
  var knowledge = Knowledge {}
  live_through(edit knowledge, [:until(28)])
  expect knowledge.clues.is_empty() and knowledge.tuesdays_lived == 0
  expect knowledge.sightings.map(it => (it.minute, it.place))
    == [(15, :lobby), (17, :bakery), (21, :roof), (28, :boiler_room)]
}

test "seeing Gus kick the boiler gives you the idea, once" {
  var knowledge = Knowledge {}
  beside_boiler = World { you: :boiler_room }
  expect knowledge.ideas(beside_boiler).is_empty()
  for _ in 0..2 {
    live_through(edit knowledge, [:go(:boiler_room), :until(40)])
  }

  expect knowledge.clues == [:boiler_kick] and knowledge.tuesdays_lived == 2
  expect knowledge.ideas(beside_boiler) == [:kick_boiler]
}

test "a sighting moves when its scene does" {
  var knowledge = Knowledge {}
  live_through(edit knowledge, [:until(40)])
  live_through(edit knowledge, scripts.neighbourly)
  expect knowledge.sightings.filter(it => it.scene == :pell_listens).map(it => it.minute) == [22]
}

test "a win is remembered through later losses" {
  var knowledge = Knowledge {}
  live_through(edit knowledge, scripts.sneaky)
  live_through(edit knowledge, [:until(40)])
  expect knowledge.winning_steps == scripts.steps_of(scripts.sneaky)
}

table following_hint(clue: Clue) -> List<Direction> {
  :dog_jogs         => [:go(:kitchen), :until(39)]
  :pigeon_jogs      => [:go(:roof), :act(:salute_pigeon)]
  :juno_feeds       => [:go(:bedroom), :act(:ask_juno)]
  :shoe_under_dog   => [:go(:first_landing), :until(33)]
  :dog_hates_noise  => [:go(:first_landing), :act(:pat_dog)]
  :buzzer           => [:go(:lobby), :until(38)]
  :late_bath        => [:go(:salon), :act(:ask_madame)]
  :boiler_kick      => [:go(:boiler_room), :until(28)]
  :draught          => [:go(:roof), :until(37)]
  :gus_airs         => [:go(:roof), :until(21)]
  :rolls_burn       => [:go(:bakery), :until(17)]
  :juno_leaves_door => scripts.sneaky[..9]
  :half_turn        => [:go(:bedroom), :act(:read_project)]
  :pell_is_proud    => [:go(:kitchen), :act(:warn_pell)]
  :pell_listens     => [:go(:top_landing), :until(31)]
  :gus_hunts        => [:go(:lobby), :until(18), :act(:take_ladder), :go(:kitchen), :act(:stand_ladder), :until(32)]
  :gus_loves_tea    => [:go(:lobby), :act(:ask_gus)]
}

test "each hint leads to its clue" {
  for clue in Clue.all {
    var knowledge = Knowledge {}
    live_through(edit knowledge, following_hint(clue))
    expect knowledge.clues.has(clue)
  }
}

// This is written out, since it's what players already have in their browsers.
fn save_with(first_id: Int, second_id: Int, next_id: Int) -> Memory? {
  rest = `"name":"Tea","steps":[{"deed":"make_tea","place":"home"}],"start":10,"is_placed":true`
  listed = "[\{\"id\":{first_id},{rest}},\{\"id\":{second_id},{rest}}]"

  // A save that has every field is read in another way than one that lacks some.
  knowledge =
    each("", `"knowledge":{"clues":[],"sightings":[],"tuesdays_lived":0,"winning_steps":[]},`)
  from_text("\{{knowledge}\"playbook\":\{\"routines\":{listed},\"next_id\":{next_id}}}")
}

test "a save is read, unless two routines share an id or the next one would" {
  expect save_with(1, 3, 5) is some(saved) and saved.playbook.routines.map(it => it.id) == [1, 3]
  expect save_with(1, 1, 2) is none
  expect save_with(1, 2, 2) is none
}

test "a save that a player already has is read, and is written back to the letter" {
  text = [
    `{"knowledge":{"clues":["boiler_kick"],`,
    `"sightings":[{"scene":"pell_listens","minute":22,"place":"top_landing"}],`,
    `"tuesdays_lived":2,"winning_steps":[{"deed":"wait","place":"home"}]},`,
    `"playbook":{"routines":[{"id":3,"name":"Tea","steps":[{"deed":"make_tea","place":"home"}],`,
    `"start":12,"is_placed":false}],"next_id":5}}`,
  ].join("")
  saved = from_text(text) else panic("it can be read")
  expect saved.playbook.routines.size == 1 and saved.playbook.plan().is_empty()
  expect json.encode(saved) == text
}
