// What there is to find out. Each question lists its clues in the order that the hints suggest.

pub table Question | text: Str {
  elbow            | "What jogs the elbow?"
  dog              | "What startles the dog?"
  door             | "What slams the door?"
  toast            | "Why butter side down?"
}

pub table Clue     | question: Question | title: Str {
  dog_jogs         | :elbow             | "Biscuit bolts"
  pigeon_jogs      | :elbow             | "A hungry pigeon"
  juno_feeds       | :elbow             | "Juno feeds him"
  shoe_under_dog   | :elbow             | "The missing shoe"
  dog_hates_noise  | :dog               | "Any loud noise"
  buzzer           | :dog               | "Dot’s buzzer"
  late_bath        | :dog               | "Madame’s bath"
  boiler_kick      | :dog               | "The boiler’s secret"
  draught          | :door              | "A through draught"
  gus_airs         | :door              | "Gus airs the stairs"
  rolls_burn       | :door              | "Burnt rolls"
  juno_leaves_door | :door              | "Juno never shuts it"
  half_turn        | :toast             | "Half a turn"
  pell_is_proud    | :toast             | "Mr Pell’s pride"
  pell_listens     | :toast             | "A secret admirer"
  gus_hunts        | :toast             | "Gus wants it back"
  gus_loves_tea    | :toast             | "Anything for tea"
}

pub fn Question.clues(self) -> List<Clue> { Clue.all.filter(clue => clue.question == self) }

pub table note(clue: Clue) -> Str {
  :dog_jogs         => "If he’s startled, Biscuit runs to Mr Pell and jogs his elbow at 8:39."
  :pigeon_jogs      => "Unless he’s had breakfast, the Colonel lands on Mr Pell’s elbow at 8:39."
  :juno_feeds       => "Juno will feed the Colonel if she’s given her shoe, in her room, by 8:28."
  :shoe_under_dog   => "Juno’s shoe is under Biscuit. He would only move for a sausage roll."
  :dog_hates_noise  => "A slam or a buzzer is enough to send Biscuit running at 8:38."
  :buzzer           => "Dot brings Madame a parcel at 8:37. If nobody signs for it, she buzzes at 8:38."
  :late_bath        => "Madame bathes first and meets the post after. She’d make it if the boiler were kicked by 8:21."
  :boiler_kick      => "The boiler lights if you kick it low on the left. It needn’t wait for Gus."
  :draught          => "If the roof door is open when Dot opens the street door at 8:37, it slams."
  :gus_airs         => "Gus opens the roof door at 8:21, to let out smoke from the bakery."
  :rolls_burn       => "The sausage rolls are ready at 8:14 and burn at 8:17, while Mrs Okoro is in the lobby."
  :juno_leaves_door => "Six minutes after she’s given her shoe, Juno leaves the roof with its door wide open."
  :half_turn        => "From a table, toast has time for half a turn. From the top of a ladder, it makes a whole one."
  :pell_is_proud    => "If his clock were wrong at 8:38, Mr Pell would climb up to it, toast and all. He has no ladder."
  :pell_listens     => "Two minutes into Madame’s bath, Mr Pell leaves his kitchen for four minutes to hear her sing."
  :gus_hunts        => "If his ladder has left the lobby, Gus searches the first landing and the kitchen, and takes it back."
  :gus_loves_tea    => "Gus lends the ladder for hot tea, but only once he has put it away himself, in the boiler room. Tea stays hot for ten minutes."
}

pub table hint(clue: Clue) -> Str {
  :dog_jogs         => "Be in Mr Pell’s kitchen at 8:39, on a noisy morning."
  :pigeon_jogs      => "Visit the Colonel on the roof, or watch the kitchen on a morning when Biscuit stays calm."
  :juno_feeds       => "Ask Juno what she’s looking for."
  :shoe_under_dog   => "Juno gives up the search at 8:33. Meet her on the first landing."
  :dog_hates_noise  => "Say hello to Biscuit, on the first landing."
  :buzzer           => "Be in the lobby when the post comes at 8:37, and stay a minute."
  :late_bath        => "Madame has a complaint, and will tell anyone."
  :boiler_kick      => "Watch Gus in the boiler room at 8:28."
  :draught          => "Be on the roof at 8:37, on a morning when its door is open."
  :gus_airs         => "Be on the roof at 8:21, on a smoky morning."
  :rolls_burn       => "Be in the bakery at 8:17."
  :juno_leaves_door => "Once Juno has her shoe, follow her, and stay until she’s gone."
  :half_turn        => "Someone in this building has studied the matter. Look round Juno’s room."
  :pell_is_proud    => "Try warning Mr Pell."
  :pell_listens     => "Be on the top landing two minutes into Madame’s bath. That’s 8:31, if you leave the boiler alone."
  :gus_hunts        => "Take the ladder while Gus is away, stand it in the kitchen, and wait there."
  :gus_loves_tea    => "Have a word with Gus."
}

// This is the last hint, for someone who has all the pieces.
pub const running_order = "Start with the boiler and the rolls, and go straight on to Biscuit and Juno. Have the ladder in the kitchen while Mr Pell is out. Then see to the roof door, and make tea on your way down to Gus."
