import ./english { Voice }
import ./playing { meaning }

fn said_to_hippo(line: Str) -> Statement { meaning(line, :hippo) }

expect said_to_hippo("There are MELONS!") == Fact.melons.affirmed()
expect said_to_hippo("there's no lion") == Fact.lion.denied()
expect said_to_hippo("The lion has gone.") == Fact.lion.denied()
expect said_to_hippo("the lion isn't gone") == Fact.lion.affirmed()
expect said_to_hippo("you never took the rope") == Fact.took_rope(:hippo).denied()
expect said_to_hippo("I am no liar") == Fact.liar(:hare).denied()
expect said_to_hippo("I'm stronger than Elephant") == Fact.weak(:elephant).affirmed()
expect said_to_hippo("Elephant isn't weak") == Fact.weak(:elephant).denied()

expect said_to_hippo("that Elephant thinks you are weak")
  == Fact.weak(:hippo).affirmed().thought_by(:elephant)

expect said_to_hippo("parrot knows parrot believes lion")
  == Fact.lion.affirmed().thought_by(:parrot)

test "to Parrot, \"she\" is still Hippo where Parrot can't be meant" {
  words = each("she is weak", "you think she is a liar", "she thinks you are a liar")
  expect meaning(words, :parrot) == meaning(words.replace("she", "hippo"), :parrot)
}

test "what isn't understood is refused, and never guessed at" {
  line = each(
    "",
    "elephant thinks",
    "elephant doesn't think there is a lion",
    "hare thinks there is a lion",
    "parrot is weak",
    "elephant is stronger than hippo",
    "the lion ate the melons",
    "no, there is a lion",
    "no, there is no lion",
    "elephant has gone weak",
  )

  expect said_to_hippo(line) fails Puzzled { .. }
}

test "whatever is shown as said to an animal, or thought by it, can be typed back" (
  animal: Animal,
  thinkers: List<Animal>,
  fact: Fact,
  is_true: Bool,
) {
  // The animals come by these three beliefs without Hare's bringing them up.
  if fact is :something_afoot | :food_at_home | :sunset { return }
  var meant = Statement { fact, is_true }
  for thinker in thinkers { meant = meant.thought_by(thinker) }
  for voice in [Voice { speaker: Speaker.hare, listener: animal }, Voice { thinker: animal }] {
    expect meaning(voice.say(meant), animal) == meant
  }
}

test "an exclamation is never taken for part of a statement" (fact: Fact, is_true: Bool) {
  (word, pause) = (each("no", "never", "no no"), each(",", "!", "."))
  words = english.present.say(Statement { fact, is_true })
  for line in ["{word}{pause} {words}", "{words}{pause} {word}"] {
    expect said_to_hippo(line) fails Puzzled { .. }
  }
}
