// What the diary says about each minute.
import ../rules/clues { Clue }
import ../rules/deeds { Deed }
import ../rules/memory
import ../rules/morning { Turn }
import ../rules/residents { Resident }
import ../rules/scenes { Scene }
import ../rules/world { World }

table deed_text(deed: Deed) -> Str? {
  :walk or :wait   => none
  :warn_pell       => "“Drop it? I have never dropped anything, and my kitchen clock has never been wrong. If it were, I’d be up the nearest ladder at once, toast and all.”"
  :ask_madame      => "“First the bath, then the post. I am never seen before the bath! Is a boiler by 8:21 so much to ask?”"
  :ask_gus         => "“Nobody touches that ladder. Once I’ve put it away myself, mind, I might look elsewhere for a mug of tea. Hot.”"
  :ask_baker       => "“Done at 8:14, cinders at 8:17, that’s sausage rolls. But I never could resist a row in the lobby.”"
  :ask_juno        => "“I always feed the Colonel before school, but I’m not allowed on the roof in one shoe. I’ve looked under everything that isn’t a dog.”"
  :pat_dog         => "Biscuit accepts the pat. He smells faintly of shoe. A floorboard creaks, and he very nearly bolts."
  :salute_pigeon   => "The Colonel inspects you for crumbs. On any day without a breakfast, his second plan is Mr Pell’s toast."
  :read_project    => "“TOAST: WHY? by Juno. Off the table: half a turn, SPLAT. Off a ladder: one whole turn, butter up! (Unless somebody jogs you.)”"
  :make_tea        => "You make a mug of tea. It’ll stay hot for ten minutes."
  :kick_boiler     => "You kick it low, on the left. The boiler coughs and catches."
  :rescue_rolls    => "You whisk the tray out, golden and just in time. You keep one roll as a fee."
  :swap_roll       => "Biscuit weighs the matter, and rises. The shoe is warm, and only a little damp."
  :return_shoe     => "“My SHOE! Now there’s time to feed the Colonel!”"
  :shut_roof_door  => "You ease the roof door shut until it clicks."
  :take_ladder     => "You shoulder the ladder. It takes both hands."
  :stand_ladder    => "You stand the ladder up as though it had always been there."
  :trade_tea       => "Gus wraps both hands round the mug, and takes a deep interest in the ceiling. The ladder is yours."
  :put_clock_back  => "You climb up, and put forty years of perfect time back by ten minutes."
  :sign_for_parcel => "You sign for Madame. Dot takes her thumb away from the buzzer."
  :eat_roll        => "It’s superb. Somewhere, a dachshund feels a sense of loss."
}

table scene_text(scene: Scene) -> Str {
  :cold_tap            => "Madame tries the hot tap, hits a top C, and sets off to find Gus."
  :complaint           => "“No hot water, no bath. No bath, no meeting the post! I need that boiler by 8:21!” Mrs Okoro is enjoying this enormously."
  :rolls_ready         => "The oven timer rings, but Mrs Okoro has gone to hear the row in the lobby."
  :rolls_burn          => "The sausage rolls turn to charcoal. Smoke heads for the stairs."
  :gus_snacks          => "With no smoke to see to, Gus sees to a sausage roll."
  :gus_airs            => "Coughing, Gus throws the roof door wide to let the bakery’s smoke out. He won’t remember to shut it."
  :gus_kicks           => "Gus checks that nobody important is looking, and kicks the boiler low on the left. It lights."
  :bath_begins         => "Hot water at last. Madame retires behind the bubbles for thirteen minutes."
  :pell_listens        => "Mr Pell has crept up to hear Madame sing. The aria lasts four minutes, and he won’t miss a note."
  :bath_ends           => "Madame emerges, magnificent, and ready to meet the post."
  :gus_misses_ladder   => "Gus stares at the place where his ladder was."
  :gus_reclaims_ladder => "“There she is.” Gus takes his ladder back."
  :gus_changes_bulb    => "Gus finally changes the bulb, and folds the ladder to put it away."
  :juno_opens_door     => "Juno bursts on to the roof with a pocketful of crusts."
  :juno_feeds          => "The Colonel eats until he’s a sphere. He won’t be flying anywhere."
  :juno_leaves_door    => "Juno runs for school, and leaves the roof door wide open behind her."
  :juno_finds_shoe     => "Biscuit rolls over, dreaming of sausage rolls, and there’s Juno’s shoe. It’s too late to feed any pigeons."
  :toast_pops          => "The toast pops up. It’s a perfect slice."
  :post_arrives        => "Dot opens the street door, with a parcel for Madame. A gust goes up the stairs."
  :door_slams          => "Far below, the street door opens. The draught comes up three floors, and slams the roof door like a cannon."
  :madame_signs        => "Madame autographs the receipt. Nobody needs to buzz."
  :dot_buzzes          => "Nobody has come to sign, so Dot leans on Madame’s buzzer."
  :dog_startles        => "The noise is too much for Biscuit. He leaves the ground, and makes for Mr Pell."
  :pell_butters        => "Mr Pell butters his toast, checks the clock against the radio, and nods."
  :pell_frets          => "“That clock is SLOW.” Toast in hand, Mr Pell looks about for a ladder, and there isn’t one."
  :pell_climbs         => "“That clock is SLOW.” Toast in hand, Mr Pell goes up the ladder."
  :dog_jogs            => "Biscuit arrives at speed, and jogs Mr Pell’s elbow. The toast takes off."
  :pigeon_jogs         => "The Colonel has had no breakfast. He sails in, and lands on Mr Pell’s elbow."
  :toast_slips         => "Nothing at all disturbs Mr Pell. He thinks of Madame, and the toast slides from his fingers."
}

pub type Line = did(deed: Deed, text: Text) | saw(star: Resident, text: Text) | heard(text: Text)

pub data Entry { key minute: Int, lines: List<Line>, clues: List<Clue> }

// A deed is entered at the minute when it began, as on the timeline, and what follows it at the
// next. The later entry comes first.
pub fn entries(turn: Turn) -> List<Entry> {
  [scenes_entry(turn), deed_entry(turn)].filter_map(entry => entry)
}

fn deed_entry(turn: Turn) -> Entry? {
  deed = turn.step.deed
  text = try deed_text(deed)
  line: Line = if deeds.occasion(deed) is some(:with_resident(other)) {
    :saw(other, text)
  } else {
    :did(deed, text)
  }

  Entry {
    minute: turn.minute(),
    lines: [line],
    clues: if deed.lesson is some(clue) { [clue] } else { [] },
  }
}

fn scenes_entry(turn: Turn) -> Entry? {
  if turn.scenes.is_empty() { return none }
  Entry {
    minute: turn.world.minute,
    lines: turn.scenes.map(scene => scene_line(scene, turn.world)),
    clues: memory.clues_in(turn).filter(clue => turn.step.deed.lesson != clue),
  }
}

fn scene_line(scene: Scene, now: World) -> Line {
  place = scene.place(now)
  if place == now.you {
    :saw(scene.star, scene_text(scene))
  } else {
    :heard("“{scene.noise}” from {place.phrase}.")
  }
}
