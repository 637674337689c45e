// The building is small enough to try every step in every world that can be reached.
import ./clock
import ./clues { Clue }
import ./deeds { Deed, Step }
import ./morning { Turn }
import ./places { Place }
import ./residents { Resident }
import ./scenes { Scene }
import ./world { World }

fn possible_steps(now: World) -> List<Step> {
  walks = Place.all.filter(place => place != now.you).map(place => Step { deed: :walk, place })
  others = Deed.all.filter(deed => deed != :walk).map(deed => Step { deed, place: now.you })
  (walks + others).filter(step => step.first_unmet(now) is none)
}

fn expect_sense(before: World, turn: Turn) {
  after = turn.world
  for resident in Resident.all {
    // Only the pigeon may outrun the stairs.
    if resident != :pigeon
        and resident.place(before) is some(from)
        and resident.place(after) is some(to) {
      expect from.minutes_to(to) <= 1
    }
  }

  for scene in turn.scenes { expect scene.star.place(after) is not none }
  if after.is_pell_up_ladder { expect after.ladder == :standing(:kitchen) }

  // This is why no test has the rolls refused for want of a free hand.
  if after.ladder == :with_you { expect after.rolls != :baking }
  if after.is_won() {
    expect not after.has_door_slammed and not after.is_dog_startled
    expect after.rolls == :saved and after.is_pigeon_fed and after.is_parcel_signed_for
  }
}

// Whoever brings Gus hot tea in the boiler room, and hasn't got the ladder, gets it or is told of a
// condition that's in the notebook too.
fn expect_fair_trade(now: World) {
  if now.you != :boiler_room or Resident.gus.place(now) != now.you { return }
  if not now.has_hot_tea() or now.ladder == :with_you { return }
  need = Step { deed: :trade_tea, place: now.you }.first_unmet(now) else return
  for words in [need.explain(now), clues.note(:gus_loves_tea)] {
    expect words.contains("only once he has put it away himself")
  }
}

// Forgets the times that can no longer make a difference, which leaves far fewer worlds to try.
fn simplified(take now: World) -> World {
  if not now.has_hot_tea() { now.tea_made_at = none }
  if now.boiler_lit_at is some(10..=19) { now.boiler_lit_at = clock.waking }
  if now.shoe is :returned(_) and Resident.juno.place(now) is none {
    now.shoe = :returned(clock.waking)
  }

  now
}

test "every morning makes sense, and every scene and deed is in one of them" {
  set_time_limit(300s)
  var worlds = Set.of([World {}]), scenes_seen = Set<Scene>(), deeds_done = Set<Deed>()
  for _ in 0..clock.length {
    var next = Set<World>()
    for before in worlds {
      expect_fair_trade(before)
      for step in possible_steps(before) {
        turn = morning.play_turn(before, step)
        deeds_done.add(step.deed)
        for scene in turn.scenes { scenes_seen.add(scene) }
        expect_sense(before, turn)
        next.add(simplified(turn.world))
      }
    }

    worlds = next
  }

  expect scenes_seen.size == Scene.all.size and deeds_done.size == Deed.all.size
}

test "every clue has a scene or a deed that gives it" {
  for clue in Clue.all {
    expect Scene.all.any(scene => scene.clue == clue) or Deed.all.any(deed => deed.lesson == clue)
  }
}
