// Checks each thought that the fable's set words put in an animal's head against its mind.
import ./calendar { Day }
import ./chronicle { Beat, Ending }
import ./days { day_of_calls, random_day }
import ./mind { Mind, Scene }
import ./narrator
import ./plans { good_day }
import ./playing { mind_believes, played, reply }
import ./replaying { replay }
import ./savanna { Animal, Giant }
import ./statements { Fact }
import ./world { World }

// Wherever the fable has these words, the animal must believe each of `thinks` and none of
// `doubts`. Those are as a player would type them, with semicolons between.
data Saying { words: Text, animal: Animal, thinks: Text, doubts: Text }

fn saying(animal: Animal, words: Str, thinks: Str, doubts: Str = "") -> Saying {
  Saying { words, animal, thinks, doubts }
}

const of_deeds: List<Saying> = [
  saying(:elephant, "Elephant would not be seen trailing after a liar", "hare lies"),
  saying(:hippo, "Hippo would not be seen trailing after a liar", "hare lies"),
  saying(:parrot, "Parrot would not be seen trailing after a liar", "hare lies"),
  saying(:elephant, "Hippo, he thought, would say that", "hippo thinks you are weak"),
  saying(:hippo, "Elephant, she thought, would say that", "elephant thinks you are weak"),
  saying(:elephant, "Elephant thought of Hippo's smirk", "hippo thinks you are weak"),
  saying(:hippo, "Hippo thought of Elephant's sneer", "elephant thinks you are weak"),
  saying(:elephant, "each marveling at that hare", "hare is on the rope"),
  saying(:hippo, "each marveling at that hare", "hare is on the rope"),
  saying(
    :elephant,
    `"So Hippo knows of melons," thought Elephant, "and does not know that I know.`,
    "melons; hippo thinks melons",
    "hippo thinks you think melons",
  ),
  saying(
    :hippo,
    `"So Elephant knows of melons," thought Hippo, "and does not know that I know.`,
    "melons; elephant thinks melons",
    "elephant thinks you think melons",
  ),
  saying(
    :elephant,
    `"A lion," thought Elephant, "and even Hippo thinks so, and she need never know`,
    "lion; hippo thinks lion",
    "hippo thinks you think lion",
  ),
  saying(
    :hippo,
    `"A lion," thought Hippo, "and if even Elephant thinks so`,
    "lion; elephant thinks lion",
    "elephant thinks you think lion",
  ),
]

const of_quarrels: List<Saying> = [
  saying(:elephant, "that you enjoyed my melons", "hippo ate the melons"),
  saying(:hippo, "Somebody with a trunk", "elephant ate the melons"),
  saying(:elephant, "not one melon has passed these tusks", "you did not eat the melons"),
  saying(:hippo, "I have not had a melon", "you did not eat the melons"),
  saying(:elephant, "I know what you think of me", "hippo thinks you are weak"),
  saying(:hippo, "So I am a weakling, am I?", "elephant thinks you are weak"),
  saying(:elephant, "but I do not think you weak", "", "hippo is weak"),
  saying(:hippo, "I do not think you weak. Only vain", "", "elephant is weak"),
  saying(:elephant, "that you have been upset about a lion", "hippo thinks lion"),
  saying(:hippo, "that you have been quaking at a lion", "elephant thinks lion"),
  saying(:elephant, "I believe in no lion", "", "lion"),
  saying(:hippo, "There is no lion that I know of", "", "lion"),
  saying(:elephant, `from him?" said Elephant slowly`, "you took the rope; hippo took the rope"),
  saying(:hippo, `from him?" said Hippo slowly`, "you took the rope; elephant took the rope"),
  saying(:elephant, `his voice. "Be careful of that hare`, "you took the rope; you are weak"),
  saying(:hippo, `her voice. "Be careful of that hare`, "you took the rope; you are weak"),
  saying(:elephant, `his voice. "I took a rope from that hare`, "you took the rope"),
  saying(:hippo, `her voice. "I took a rope from that hare`, "you took the rope"),
  saying(:elephant, "Elephant counted the ends of a rope", "hare is not on the rope"),
  saying(:hippo, "A rope, she reflected, has only two ends", "hare is not on the rope"),
  saying(:elephant, "A small, cold thought about Hare", "hare lies"),
  saying(:hippo, "Hippo began to wonder about Hare", "hare lies"),
  saying(:elephant, "Elephant let the liar talk", "hippo lies"),
  saying(:hippo, "Hippo let the liar talk", "elephant lies"),
  saying(:elephant, "Elephant had never heard such an", "hippo lies", "hippo took the rope"),
  saying(:hippo, "Hippo had never heard such an", "elephant lies", "elephant took the rope"),
]

const of_nightfall: List<Saying> = [
  saying(:elephant, `"The bird knows," said Elephant`, "hare lies; parrot thinks hare lies"),
  saying(:hippo, "Parrot knows, and I shall be laughed at", "hare lies; parrot thinks hare lies"),
  saying(:elephant, "Parrot knew nothing, he was sure", "hare lies", "parrot thinks hare lies"),
  saying(:hippo, "Hippo thought of Parrot finding out", "hare lies", "parrot thinks hare lies"),
  saying(:elephant, "to have one honest friend like Hare", "hippo lies", "hare lies"),
  saying(:hippo, "That nice Hare had been right about him", "elephant lies", "hare lies"),
  saying(:elephant, "Elephant drank, and went off to supper", "", "hare lies"),
  saying(:hippo, "Hippo drank, and went off to supper", "", "hare lies"),
  saying(:parrot, "Parrot knew what Hare was", "hare lies"),
  saying(:elephant, "every creature with ears.", "hare lies"),
  saying(:hippo, "every creature with ears.", "hare lies"),
  saying(:elephant, "with ears, except Elephant", "", "hare lies"),
  saying(:hippo, "with ears, except Elephant.", "hare lies"),
  saying(:hippo, "with ears, except Elephant and Hippo", "", "hare lies"),
  saying(:hippo, "with ears, except Hippo", "", "hare lies"),
  saying(:elephant, "with ears, except Hippo", "hare lies"),
]

const secret_is_kept = "Elephant thinks Hippo thinks it is a secret, and Hippo thinks Elephant does"

// To think it a secret is to have found Hare out, and not to think that Parrot has.
const of_endings: List<Saying> = [
  saying(:elephant, "neither giant ever found him out", "", "hare lies"),
  saying(:hippo, "neither giant ever found him out", "", "hare lies"),
  saying(:elephant, "the giants walked past it", "hare lies", "parrot thinks hare lies"),
  saying(:hippo, "the giants walked past it", "hare lies", "parrot thinks hare lies"),
  saying(:elephant, "Elephant walked past it", "hare lies", "parrot thinks hare lies"),
  saying(:hippo, "Hippo walked past it", "hare lies", "parrot thinks hare lies"),
  saying(:parrot, "there was nobody to admire it", "", "hare lies"),
  saying(:parrot, "Everyone knows how it was cleared", "hare lies"),
  saying(
    :elephant,
    secret_is_kept,
    "hippo thinks hare lies",
    "hippo thinks parrot thinks hare lies",
  ),
  saying(
    :hippo,
    secret_is_kept,
    "elephant thinks hare lies",
    "elephant thinks parrot thinks hare lies",
  ),
  saying(:elephant, "Elephant thinks it is a secret", "hare lies", "parrot thinks hare lies"),
  saying(:hippo, "and Hippo thinks it is a secret", "hare lies", "parrot thinks hare lies"),
  saying(:elephant, "Elephant has never found Hare out", "", "hare lies"),
  saying(:hippo, "Hippo has never found Hare out", "", "hare lies"),
]

const sayings = of_deeds + of_quarrels + of_nightfall + of_endings

fn Saying.is_true_of(self, mind: Mind) -> Bool {
  [(@thinks[..], true), (@doubts[..], false)].all(((thoughts, is_believed)) => {
    thoughts.split(';')
      .all(thought => thought.is_empty() or mind_believes(mind, thought) == is_believed)
  })
}

// The words that depend on what was said, or on who said it before.
fn check_reply(beat: Beat, told: Str, minds: [Mind]) {
  for giant in Giant.all {
    (mind, name) = (minds[Int(giant.animal)], giant.animal.title)
    if beat is :witnessed(:said(_, heard), _) and told.contains("{name} did not believe a word") {
      expect not mind.believes(heard)
    }

    if beat is :did(deed, ..) and deed.urge.action is :say(_, _, said) {
      if told.contains("{name} agreed") {
        expect mind.believes(said.thought_by(giant.rival().animal))
      }
    }
  }

  if told.contains("Hare had been right about him") {
    slander = minds[Int(Animal.hippo)].beliefs.about(Fact.liar(:animal(:elephant)))
    expect slander?.source == :told(:hare)
  }
}

// The rope gets a paragraph just when it's news to someone, and that names nobody else.
fn check_rope_sight(beat: Beat, before: [Mind]) {
  :witnessed(:rope_found(giant), reactions) = beat else return
  surprised = reactions
    .map(reaction => reaction.animal)
    .filter(animal => not before[Int(animal)].beliefs.has(:took_rope(giant)))
  waiting = Beat.moved(:wait, [])
  paragraphs = narrator.narrate([waiting, beat])
  if surprised.is_empty() {
    expect paragraphs == narrator.narrate([waiting])
    return
  }

  expect paragraphs.size == 2
  (named, _) = paragraphs[1].cut_text(" saw the rope ")
  expect Animal.all.filter(animal => named.contains(animal.title)) == surprised
}

// What the narrator is given for "Now he thought", "So … thought Hippo" and "would not, for".
fn check_record(beat: Beat, before: [Mind], after: [Mind]) {
  if beat is :declined(animal, unmet) {
    expect not unmet.is_empty()
    for reason in unmet {
      expect after[Int(animal)].believes(reason.statement) != reason.is_believed
    }
  }

  :witnessed(event, reactions) = beat else return
  for reaction in reactions {
    (was, now) = (before[Int(reaction.animal)], after[Int(reaction.animal)])
    for notion in reaction.news { expect now.believes(notion.statement) }
    if event is :said(_, heard) {
      // It believes what it "believed", unless it's also said to have reasoned its way out again.
      if reaction.verdict == :believed {
        expect now.believes(heard) != reaction.news.any(
          notion => notion.is_conclusion() and notion.statement == heard.opposite()
        )
      }

      if reaction.verdict == :needs_sign {
        expect not was.believes(heard) and not now.believes(heard)
      }
    }
  }
}

// The game goes by the deeds at nightfall, and this by the minds alone.
fn fitting_ending(world: World) -> Ending {
  if not world.work.is_all_done() { return :unfinished }
  undeceived = Giant.all
    .map(giant => world.cast.mind(giant.animal))
    .filter(mind => mind_believes(mind, "hare lies"))
  if undeceived.is_empty() { return :unsuspected }
  if undeceived.any(mind => mind_believes(mind, "parrot thinks hare lies")) { return :chased }
  if mind_believes(world.cast.mind(:parrot), "hare lies") { :legend } else { :hushed_up }
}

// Returns the sayings that came up.
fn check_day(world: World) -> List<Saying> {
  var met = List<Saying>()
  var nightfall = List<Beat>()  // Parrot's last words depend on the giants'.
  replay(world, (at, before, minds) => {
    beat = world.chronicle[at]
    told = narrator.narrate([Beat.moved(:wait, [])] + nightfall + [beat]).join(" ")
    if beat is :did(deed, ..) and deed.urge.action is :close_the_day(_) { nightfall.push(beat) }
    found = sayings.filter(row => told.contains(row.words))
    expect found.filter(row => not row.is_true_of(minds[Int(row.animal)])) == []
    check_reply(beat, told, minds)

    // "Ever" and "never" are about the whole day, so nobody may forget that Hare is a liar.
    for mind in minds {
      expect mind_believes(mind, "hare lies")
        or not mind_believes(before[Int(mind.owner())], "hare lies")
    }

    check_record(beat, before, minds)
    check_rope_sight(beat, before)
    met.append(found)
  })

  met
}

test "every thought that the fable tells is one that the animal has" (seed: u32) {
  set_time_limit(120s)
  world = random_day(seed, each(Day.all)).world
  _ = check_day(world)
  expect world.chronicle.last() is some(:ended(ending, _)) and ending == fitting_ending(world)
}

test "so is each thought that it tells of those who call on a giant holding the rope" (seed: u32) {
  set_time_limit(120s)
  _ = check_day(day_of_calls(seed, each(Day.all)).world)
}

// These have the words that drawn days seldom reach.
const rare_days: List<Text> = [
  good_day + "forest; tell elephant hippo took the rope; sunset",
  "waterhole; hide parrot; tell parrot hippo took the rope; tell parrot elephant took the rope;"
    + "tell parrot hare is on the rope",
]

// Or else a rewording would leave its row with nothing to check.
test "each of the sayings comes up" {
  set_time_limit(120s)
  var met = List<Saying>()
  for seed in 0..100 {
    met.append(check_day(random_day(u32(seed), :tug_of_war).world))
  }

  for day in rare_days { met.append(check_day(played(day).world)) }
  expect sayings.filter(row => not met.has(row)) == []
}

test "a giant doesn't call it a lie when a liar says what it believes anyway" {
  spied = "river; tell hippo elephant is a liar; forest; hide elephant; river;"
    + "tell hippo elephant is weak; dismiss elephant; hide hippo; forest; challenge elephant; sunset"
  expect reply(spied).contains("I am not easy about it.\" Hippo only sniffed.")

  cleared = "forest; tell elephant hippo is a liar; tell elephant hippo did not eat the melons;"
    + "river; tell hippo elephant thinks you ate the melons; sunset"
  expect reply(cleared).contains("since last year's rains.\" Elephant only sniffed.")
  _ = check_day(played(each(spied, cleared)).world)
}
