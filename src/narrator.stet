// Tells the chronicle as a fable. It knows everything, but changes nothing.
import ./beliefs { Verdict }
import ./calendar { Day }
import ./chronicle { Beat, Move, Reaction, Tug }
import ./deeds { Condition, Deed }
import ./dialogue { quote }
import ./english { Voice, in_thoughts_of, listed, names }
import ./evening
import ./mind { Event }
import ./savanna { Animal, Giant, Place, Sign }
import ./statements { Fact, Statement }
import ./work { Work }

pub const prologue: List<Text> = [
  "WHAT ELEPHANT THINKS HIPPO THINKS",
  "In the days when the animals still talked, Hare had a field. It was thorns from end "
    + "to end, with a great black stump in the middle, and the rains were coming that "
    + "night. Hare had no hoe, no ox and no liking for work. He had a rope, and he had a "
    + "ready tongue.",
  "On one side of the field lived Elephant, in the forest. On the other lived Hippo, "
    + "in the river. They met only at sunset, at the waterhole where Parrot lived, and "
    + "neither did anything all day without wondering what the other would think.",
]

// What had happened before the day's first move.
pub fn story(day: Day) -> List<Text> {
  match day {
    :tug_of_war => []
    :knot => ["Hare had tied the rope to the stump in the night, when nobody was looking."]
    :bird => ["That morning Parrot made herself at home in Hare's field, to see what he was up to."]
    :open_secret => [
      "The evening before, all three animals had found lion tracks and melon rinds at the "
        + "waterhole, and had seen each other find them.",
    ]
    :wary_hippo => [
      "Hippo had stopped taking a hare's word for what was in another's head, and everyone "
        + "knew it.",
    ]
  }
}

// Each action begins a paragraph, and what the witnesses made of it follows in the same one.
pub fn narrate(beats: [Beat]) -> List<Text> {
  var paragraphs = List<List<Text>>()
  for beat in beats {
    match beat {
      :moved(move, found) => paragraphs.push([hare_moves(move, found)])
      :did(deed, _, work_before) => paragraphs.push([animal_acts(deed, beats, work_before)])
      :declined(animal, unmet) => paragraphs.push([declines(animal, unmet)])
      :cleared(giant) => {
        paragraphs.push(["* And so {giant.animal.title}'s side of the field was cleared. *"])
      }
      :dropped_rope(animal) => paragraphs.push(["{animal.title} let the rope fall."])
      :tugged(tug) => paragraphs.append(tug_of_war(tug).map(paragraph => [paragraph]))
      :came_face_to_face(place) => {
        paragraphs.push(["And so, {place.at}, Elephant and Hippo came face to face."])
      }
      :sun_set => paragraphs.push([evening.sunset])
      :giants_met(hare_is_there, parrot) =>
        paragraphs.push([evening.meeting(hare_is_there, parrot)])
      :ended(ending, giants) =>
        paragraphs.append(evening.close(ending, giants).map(paragraph => [paragraph]))
      :witnessed(:shown(Statement { fact: :sunset, .. }), _) => {}
      // The deed or the refusal that follows an invitation says how it was taken.
      :witnessed(:said(:hare, Statement { fact: :something_afoot, .. }), _) => {}
      :witnessed(event, reactions) => {
        if reactions.all(reaction => reaction.verdict is none and reaction.news.is_empty()) {
          continue
        }

        if sight(event, reactions) is some(opening) { paragraphs.push([opening]) }
        edit sentences = paragraphs.last() else panic("a scene always follows an action")
        for reaction in reactions.sorted_by(reaction => reaction.is_hidden) {
          sentences.append(reacts(event, reaction))
        }
      }
    }
  }

  paragraphs.map(sentences => sentences.join(" "))
}

table way_to(place: Place) -> Str {
  :field     => "Hare hopped back to his field."
  :forest    => "Hare loped into the forest, where the trees grow tall enough to shade an elephant."
  :river     => "Hare went down to the river, picking his way over the mud."
  :waterhole => "Hare strolled to the waterhole, under the old fig tree."
}

fn hare_moves(move: Move, found: [Animal]) -> Text {
  match move {
    :go(place) => way_to(place) + who_was_there(found)
    :tell(listener, statement) =>
      "\"{quote(:hare, listener, statement)},\" Hare told {listener.title}."
    :whisper(listener, statement) => {
      "\"{quote(:hare, listener, statement)},\" Hare whispered in {listener.title}'s ear."
    }
    :lead(animal) =>
      "\"Walk with me, {animal.title},\" said Hare. \"There is something you should see.\""
    :hide(animal) => {
      "\"Follow me, {animal.title}, and keep out of sight,\" said Hare, \"and you will "
        + "hear what is said behind your back.\""
    }
    :dismiss(animal) => "\"That is all, {animal.title},\" said Hare. \"Don't let me keep you.\""
    :stage(sign) => staging(sign)
    :challenge(giant) => {
      "\"{giant.animal.title},\" said Hare, \"I could pull you clean out of "
        + "{giant.animal.home.title}. Take this rope. I shall be on the far end, and when it "
        + "twitches, pull if you dare.\""
    }
    :tie => "Hare took the middle of the rope three times round the stump, and tied it off."
    :pull =>
      "Hare sat down by the stump, where neither end could see him, and gave the rope a twitch."
    :wait_for_sunset => "Hare lay down with his paws behind his head, and let the day go by."
    :wait => "Hare washed his ears, and waited."
  }
}

fn staging(sign: Sign) -> Text {
  match sign {
    :tracks => {
      "Hare bunched his four paws together and jumped, and jumped again, until a very "
        + "large lion had walked by."
    }
    :rinds => {
      "Hare scattered some old gourd shells, wetted them, and stuck each with a thorn from "
        + "his own field."
    }
    :furrows => {
      "Hare scraped two long furrows, such as great heels might leave, and trod his own "
        + "small prints ahead of them."
    }
  }
}

// What the witnesses came upon, if it isn't plain from the action that was just told.
fn sight(event: Event, reactions: [Reaction]) -> Text? {
  who = onlookers(reactions)
  match event {
    :sign_made(_, _) => "But {who} saw him do it."
    :sign_found(:tracks, _) => "{who} saw paw prints in the ground, each as wide as a pot lid."
    :sign_found(:rinds, _) => "{who} saw wet melon rinds, stuck with thorns from Hare's field."
    :sign_found(:furrows, _) =>
      "{who} saw where something very small had dragged something very large."
    :rope_found(giant) => rope_sight(giant, reactions)
    :dug(_) => "But of melons there was not so much as a pip."
    :shown(Statement { fact: :rope_on_stump, .. }) => "{who} took a long look at the knot."
    :said(_, _) | :disowned(_, _) | :shown(_) | :strained(_) => none
  }
}

fn onlookers(reactions: [Reaction]) -> Text {
  seeing = reactions.sorted_by(reaction => reaction.is_hidden).map(reaction => {
    "{reaction.animal.title}{if reaction.is_hidden { " (from hiding)" } else { "" }}"
  })

  listed(seeing)
}

// The giant itself is a witness too, so this names only those to whom it's news.
fn rope_sight(giant: Giant, reactions: [Reaction]) -> Text? {
  took = Fact.took_rope(giant).affirmed()
  surprised = reactions.filter(reaction => reaction.news.any(notion => notion.statement == took))
  if surprised.is_empty() { return none }
  grip = if giant is :elephant { "round Elephant's trunk" } else { "in Hippo's teeth" }
  "{onlookers(surprised)} saw the rope {grip}."
}

fn who_was_there(found: [Animal]) -> Text {
  if found.is_empty() { return "" }
  " {names(found)} {if found.size == 1 { "was" } else { "were" }} there."
}

fn still_fooled(beats: [Beat]) -> List<Animal> {
  beats.filter_map(beat => {
    :did(deed, ..) = beat else return none
    if deed.urge.action is :close_the_day(:feud | :sleep_soundly) { deed.doer() } else { none }
  })
}

fn animal_acts(deed: Deed, beats: [Beat], work_before: Work) -> Text {
  doer = deed.doer()
  match deed.urge.action {
    :follow_hare(stance) => follows(doer, stance is :hidden)
    :go_home(_) if deed.urge.drive is :pride => {
      "{doer.title} would not be seen trailing after a liar, and went back to {doer.his} "
        + "own affairs."
    }
    :go_home(home) => "{doer.title} remembered {doer.his} stomach, and went home to {home.title}."
    :raid(giant) => raids(giant)
    :bolt(giant) => bolts(giant, work_before)
    :take_rope(:elephant) => {
      "On any other day Elephant would have laughed. But Hippo, he thought, would say that "
        + "he had been afraid. He wound the rope twice round his trunk."
    }
    :take_rope(:hippo) => {
      "On any other day Hippo would have yawned. But Elephant, she thought, would say that "
        + "he had always known it. She clamped the rope in her teeth."
    }
    :heave(:elephant) => "In the forest, Elephant thought of Hippo's smirk, and heaved."
    :heave(:hippo) => "At the river, Hippo thought of Elephant's sneer, and heaved."
    :fly_to(giant) => {
      "Parrot knew something that she did not think {giant.animal.title} knew, and it "
        + "itched. She flew off to {giant.animal.home.title}."
    }
    :go_to_drink => evening.arrives(doer)
    :close_the_day(resolve) => evening.resolves(doer, resolve, still_fooled(beats))
    :say(remark, listener, statement) => dialogue.line(deed.mind, remark, listener, statement)
    :disown(giant, fact) => dialogue.disowns(giant, fact)
  }
}

fn tug_of_war(tug: Tug) -> List<Text> {
  match tug {
    :stump_came_out => [
      "The rope rose out of the grass and sang. The stump leaned toward the forest. The "
        + "stump leaned toward the river. Back and forth it went, with roots snapping like "
        + "thunder, until it leapt from the ground like a tooth.",
      "* And so the stump was pulled. *",
      "Neither giant had gained a step. They let go and lay puffing, each marveling at that hare.",
    ]
    :stalemate => [
      "The rope rose out of the grass and sang, a hand's breadth from the stump, to which "
        + "nobody had tied it. It was the greatest tug-of-war there ever was, and it moved "
        + "nothing at all.",
    ]
    :stump_held(giant) => [
      "The stump creaked, but a stump must be rocked from both sides. {giant.animal.title} "
        + "pulled until {giant.animal.he} saw stars, and never gained a step.",
    ]
    :came_slack(giant) => [
      "{giant.animal.title} went over backward, and the whole rope came snaking after, "
        + "with nobody on the end of it.",
    ]
  }
}

fn raids(giant: Giant) -> Text {
  match giant {
    :elephant => {
      "\"So Hippo knows of melons,\" thought Elephant, \"and does not know that I know. "
        + "She will have them by morning, unless I have them first.\" He stole away to the "
        + "field, and ploughed it with his tusks, and flung whole thorn bushes over his "
        + "shoulder."
    }
    :hippo => {
      "\"So Elephant knows of melons,\" thought Hippo, \"and does not know that I know. He "
        + "will never think of me.\" She stole away to the field, opened that great mouth, and "
        + "went up and down it like a scythe, rooting as she went."
    }
  }
}

fn bolts(giant: Giant, work_before: Work) -> Text {
  growth = if work_before.is_cleared_by(giant) { "stubble" } else { "thorns" }
  match giant {
    :elephant => {
      "\"A lion,\" thought Elephant, \"and even Hippo thinks so, and she need never know "
        + "why I left.\" He left at a run, for the one place where no lion will follow. He hit "
        + "the {growth} of Hare's field with his ears out, trampled round and round, and stood "
        + "there trembling."
    }
    :hippo => {
      "\"A lion,\" thought Hippo, \"and if even Elephant thinks so, it is a big one. And "
        + "he need never know why I left.\" She bolted for the one place where no lion will "
        + "follow. She went through the {growth} of Hare's field like a boulder, rolled twice, "
        + "and lay there quaking."
    }
  }
}

table follows(animal: Animal, is_hidden: Bool) -> Str {
  :elephant | false => "Elephant could not bear that a thing should be seen without him, and came."
  :hippo    | false => "Hippo did not like the sound of it, and came, for fear of not knowing."
  :parrot   | false => "Parrot, who must be first with any news, dropped onto Hare's shoulder."
  :elephant | true  => "Elephant had to know. He held a bush in front of his face, and tiptoed after."
  :hippo    | true  => "Hippo feared the worst. She crept after, and froze like a rock when need be."
  :parrot   | true  => "Parrot scented news. She shut her beak, for once, and slipped from leaf to leaf."
}

fn declines(animal: Animal, unmet: [Condition]) -> Text {
  // What the animal holds against the idea says more than what it merely hasn't been sold.
  objections = unmet.filter(condition => not condition.is_believed)
  told = if objections.is_empty() { copy unmet } else { objections }
  reasons = told.map(reason => english.held(animal, reason.statement, not reason.is_believed))
  "But {animal.title} would not, for {listed(reasons)}."
}

fn reacts(event: Event, reaction: Reaction) -> List<Text> {
  if event is :disowned(_, fact) { return dialogue.sinks_in(fact, reaction) }
  animal = reaction.animal
  var sentences = List<Text>()
  if reaction.verdict is some(verdict) {
    who = if reaction.is_hidden { "{animal.title}, in hiding," } else { "{animal.title}" }
    sentences.push("{who} {judges(animal, verdict)}.")
  }

  if event is :said(:animal(:elephant | :hippo), heard) {
    if reaction.verdict == :knew_already { return sentences }
    return dialogue.sinks_in(heard.fact, reaction)
  }

  var impressions = List<Statement>(), conclusions = List<Text>()
  for notion in reaction.news {
    statement = notion.statement
    if event is :said(_, heard) and heard == statement { continue }
    if not is_worth_telling(animal, statement) { continue }
    if notion.is_conclusion() {
      conclusions.push(in_thoughts_of(animal).say(statement))
    } else {
      impressions.push(statement)
    }
  }

  if not impressions.is_empty() {
    who = if sentences.is_empty() { animal.title } else { animal.he }
    sentences.push("Now {who} thought {clauses(in_thoughts_of(animal), impressions)}.")
  }

  if not conclusions.is_empty() {
    sentences.push("So {listed(conclusions)}, thought {animal.title}.")
  }

  sentences
}

// "there were melons, and that Hippo thought so too".
fn clauses(voice: Voice, statements: [Statement]) -> Text {
  var parts = List<Text>()
  for statement in statements {
    if statement.thinkers is [thinker] and statements.has(statement.inner()) {
      parts.push("{thinker.title} thought so too")
    } else {
      parts.push(voice.say(statement))
    }
  }

  parts.join(", and that ")
}

fn judges(animal: Animal, verdict: Verdict) -> Text {
  match verdict {
    :believed => "believed it"
    :distrusted => "would not listen to a liar"
    :knows_better => "knew better"
    :knew_already => "knew that already"
    :caught_lying => "knew for a fact that this was false"
    :needs_sign => "would believe that when {animal.he} saw some sign of it"
    :needs_witness => "would not take a hare's word for what was in another's head"
  }
}

// Most of what an animal works out about other minds is too obvious to tell. The narrator keeps to
// its own beliefs, and to those thoughts of a rival's that a giant might act on.
fn is_worth_telling(animal: Animal, statement: Statement) -> Bool {
  if statement.fact is :took_rope(holder) and holder.animal == animal { return false }
  if statement.thinkers.is_empty() { return true }
  giant = animal.giant() else return false
  rival = giant.rival().animal
  statement.is_true and match statement.fact {
    :melons | :lion => statement.thinkers == [rival] or statement.thinkers == [rival, animal]
    :weak(slighted) => statement.thinkers == [rival] and slighted == giant
    else => false
  }
}
