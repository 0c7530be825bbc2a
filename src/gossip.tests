// What the listeners make of it when Hare says what an animal thinks, and that animal is in sight.
import ./calendar { Day }
import ./chronicle { Turn }
import ./days { random_day, wound_back }
import ./mind { Mind, Scene }
import ./plans { short_good_day }
import ./playing { believes, played, reply, type_in }
import ./savanna { Animal }
import ./statements { Fact, Statement }

const parrot_is_brought = "tell parrot there is a lion; lead parrot;"
const gossip = "parrot thinks there is a lion;"

test "a listener that believes Hare doesn't think that the thinker caught him lying" {
  told = parrot_is_brought + "tell hippo {gossip}"
  expect reply(told + "mind hippo")
    == "Hippo thinks:\n  Parrot thinks a lion is on the prowl (on Hare's word)"
  expect reply(told + "does parrot think hippo thinks parrot thinks hare is a liar")
    == "No. That has not entered Parrot's head."
}

test "a listener that doesn't believe him still thinks so" {
  expect reply(parrot_is_brought + "tell elephant {gossip} mind elephant") == """
    Elephant thinks:
      Parrot thinks Hare is a liar (having found it false that Parrot thinks a lion is on the prowl)
    """
}

test "the thinker itself still catches the lie, unknown to the listener that believed it" {
  told = "lead elephant; tell hippo elephant thinks there are melons;"
  expect believes(played(told), :elephant, "hare is a liar")
  expect reply(told + "mind hippo")
    == "Hippo thinks:\n  Elephant thinks there are melons under the thorns (on Hare's word)"
}

test "true gossip about Parrot, told in front of her, doesn't cost the best ending" {
  day = short_good_day + "{parrot_is_brought} tell hippo {gossip} waterhole; hide parrot; sunset"
  expect played(day).world.ending() == :legend
}

fn pictured(take mind: Mind, thinkers: [Animal]) -> Mind {
  for thinker in thinkers { mind = mind.picture_of(thinker) }
  mind
}

// Has Hare say it before all three, and checks this mind and its pictures, `depth` deep.
fn check_hearing(before: Mind, thought: Statement, depth: Size) {
  [subject, ..] = thought.thinkers else panic("a thought has a thinker")
  aloud = Scene { event: :said(:hare, thought), company: copy Animal.all }
  after = before.after(aloud)
  if before.judge(:hare, thought) is :believed {
    // The thinker is taken to believe just what it would if it had been out of earshot.
    whispered = before.after(Scene { ..aloud, company: [before.owner()] })
    expect after.believes(thought)
    expect pictured(after, thought.thinkers).beliefs
      == pictured(whispered, thought.thinkers).beliefs
  } else {
    // Otherwise it's taken to judge the words by what it thought before.
    expect after.picture_of(subject) == before.picture_of(subject).after(aloud)
  }

  if depth == 0 { return }
  for other in Animal.all.filter(animal => animal != before.owner()) {
    expect after.picture_of(other) == before.picture_of(other).after(aloud) or other == subject
    check_hearing(before.picture_of(other), thought, depth - 1)
  }
}

// Tries a thought, a thought about that, and a thought about that in turn.
fn check_thoughts(mind: Mind, thinkers: [Animal; 3], fact: Fact, is_true: Bool) {
  var thought = Statement { fact, is_true }
  for thinker in thinkers {
    thought = thought.thought_by(thinker)
    check_hearing(mind, thought, 2)
  }
}

test "at any point in a day, gossip that's believed does nothing else to the thinker's picture" (
  seed: u32,
  undone: Turn,
  thinkers: [Animal; 3],
  fact: Fact,
  is_true: Bool,
) {
  set_time_limit(120s)
  game = wound_back(random_day(seed, each(Day.all)), undone)
  for animal in Animal.all {
    check_thoughts(game.world.cast.mind(animal), thinkers, fact, is_true)
  }
}

// Whoever believes all three of these finds the last one false.
const rope_talk: List<Fact> = [:took_rope(:elephant), :took_rope(:hippo), :hare_on_rope]

test "that holds even of a thought that the thinker has the means to see through" {
  (last, thinker, outer) = (each(rope_talk), each(Animal.all), each(Animal.all))
  var hippo = Mind.new(:hippo, :tug_of_war)
  for fact in rope_talk.filter(fact => fact != last) {
    thought = fact.affirmed().thought_by(thinker)
    for told in [thought, thought.thought_by(outer)] {
      hippo.perceive(Scene { event: :said(:hare, told), company: [:hippo] })
    }
  }

  check_thoughts(hippo, [thinker, outer, thinker], last, true)
}

test "the thinker is pictured as counting the rope's ends at the next scene, and not before" {
  told = "whisper hippo parrot thinks hippo took the rope;"
    + "whisper hippo parrot thinks elephant took the rope; lead parrot;"
    + "whisper parrot I am on the rope; tell hippo parrot thinks hare is on the rope;"
  expect reply(told + "mind hippo") == """
    Hippo thinks:
      Parrot thinks Hippo took the rope (on Hare's word)
      Parrot thinks Elephant took the rope (on Hare's word)
      Parrot thinks Hare is on the far end of the rope (on Hare's word)
    """

  expect reply(told + "tell hippo lion; does hippo think parrot thinks hare is on the rope")
    == "No. Hippo thinks Parrot thinks Hare is not on the far end of the rope (since Elephant took "
      + "the rope and Hippo took the rope)."
}
