// What the listeners make of it when a giant says that it has no such thought.
import ./calendar { Day }
import ./days { random_day }
import ./mind { Mind, Scene }
import ./narrator
import ./playing { reply }
import ./replaying { company_of, replay }
import ./savanna { Animal }
import ./statements { Fact }
import ./world { World }

const slight_is_denied = "river; tell hippo elephant thinks you are weak; sunset;"

const lion_is_denied =
  "river; tell hippo elephant thinks there is a lion; forest; lead elephant; river;"

test "a giant that denies a slight is taken to have no opinion either way" {
  expect reply(
    slight_is_denied + "does hippo think elephant thinks she is {each("strong", "weak")}"
  ) == "No. That has not entered Hippo's head."
  expect reply(slight_is_denied + "why elephant").contains("""
    At 18:00 Elephant told Hippo that he did not think Hippo was no stronger than a hare, out of pride.
      He thought Hippo thought he thought Hippo was no stronger than a hare (on Hippo's word).
      He did not think Hippo was no stronger than a hare.
    """)
}

test "a giant that believes in no lion isn't taken to think it gone, and Hare is still shown up" {
  expect reply(lion_is_denied + "why elephant")
    .contains("Elephant told Hippo that he did not think a lion was on the prowl, out of pride.")
  expect reply(lion_is_denied + "mind hippo") == """
    Hippo thinks:
      Hare is a liar (having found it false that Elephant thinks a lion is on the prowl)
      Elephant thinks Hare is a liar (Hippo was there when he heard it from Hippo)
      Elephant thinks Hippo thinks Hare is a liar (Hippo said so)
    """
}

test "nor is a giant that does think it gone" {
  day = "forest; tell elephant the lion is gone;" + lion_is_denied
  expect reply(day + "does elephant think the lion is gone").starts_with("Yes.")
  expect reply(day + "does hippo think elephant thinks the lion is gone")
    == "No. That has not entered Hippo's head."
}

test "a listener that already took the giant to think the opposite still does" {
  // Parrot mustn't take Hippo's word, or the accusation would change her mind before the denial.
  day = "waterhole; tell parrot hippo is a liar; lead parrot; forest; tell elephant no lion; river;"
    + "whisper hippo elephant thinks there is a lion; forest; lead elephant; river;"
  expect reply(day + "tale").contains("I believe in no lion")
  expect reply(day + "does hippo think elephant thinks the lion is gone")
    == "No. That has not entered Hippo's head."
  expect reply(day + "does parrot think elephant thinks the lion is gone")
    == "Yes. Parrot thinks Elephant thinks the lion is gone (Parrot was there when he heard it from Hare)."
}

test "it's the same for Hippo" {
  day = "forest; hide elephant; river; tell hippo elephant is weak; tell hippo lion;"
    + "whisper hippo elephant is strong; whisper hippo the lion is gone; sunset;"
  (denied, opposite) = each(
    ("Elephant was no stronger than a hare", "elephant is strong"),
    ("a lion was on the prowl", "the lion is gone"),
  )

  expect reply(day + "why hippo").contains("Hippo told Elephant that she did not think {denied},")
  expect reply(day + "does parrot think hippo thinks {opposite}")
    == "No. That has not entered Parrot's head."
}

// These are found by the fable's words, since those are all that the listeners have to go on.
data Denial { words: Text, speaker: Animal, fact: Fact }

const denials: List<Denial> = [
  Denial { words: "but I do not think you weak", speaker: :elephant, fact: :weak(:hippo) },
  Denial { words: "I do not think you weak. Only vain", speaker: :hippo, fact: :weak(:elephant) },
  Denial { words: "I believe in no lion", speaker: :elephant, fact: :lion },
  Denial { words: "There is no lion that I know of", speaker: :hippo, fact: :lion },
]

// Checks a witness's mind, and its pictures of the others who were seen there, `depth` deep.
fn Denial.check(self, before: Mind, after: Mind, company: [Animal], depth: Size) {
  thought = @fact.affirmed().thought_by(@speaker)
  is_believed = not before.believes(Fact.liar(:animal(@speaker)).affirmed())
  if before.owner() != @speaker {
    expect after.opinion(thought)
      == if is_believed and before.believes(thought) { none } else { before.opinion(thought) }
  }

  if depth == 0 { return }
  for other in company.filter(animal => animal != before.owner()) {
    @check(before.picture_of(other), after.picture_of(other), company, depth - 1)
  }
}

// Returns the denials that came up.
fn check_denials(world: World) -> List<Denial> {
  chronicle = world.chronicle
  var met = List<Denial>()
  replay(world, (at, before, after) => {
    :witnessed(_, reactions) = chronicle[at] else return
    told = if chronicle[at - 1] is :did(..) { narrator.narrate(chronicle[at - 1..at]) } else { [] }

    spoken = denials.filter(denial => told.join(" ").contains(denial.words))
    for witness in reactions.map(reaction => reaction.animal) {
      (was, now) = (before[Int(witness)], after[Int(witness)])
      for denial in spoken {
        denial.check(was, now, company_of(reactions), 3)
        if witness == denial.speaker { expect now.beliefs == was.beliefs }
      }
    }

    met.append(spoken)
  })

  met
}

test "a denial that's believed takes away the thought and no more, in each mind and each picture" (
  seed: u32,
) {
  set_time_limit(120s)
  _ = check_denials(random_day(seed, each(Day.all)).world)
}

test "the drawn days reach each of the denials" {
  set_time_limit(120s)
  met = List
    .filled_by(100, seed => u32(seed))
    .flat_map(seed => check_denials(random_day(seed, :tug_of_war).world))
  expect denials.filter(denial => not met.has(denial)) == []
}
