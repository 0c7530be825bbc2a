const slight = Fact.weak(:elephant).affirmed().thought_by(:hippo)

expect present.say(slight) == "Hippo thinks Elephant is no stronger than a hare"

expect Voice { is_past: true }.say(slight.thought_by(:elephant))
  == "Elephant thought Hippo thought Elephant was no stronger than a hare"

test "a speaker says I and you" {
  to_hippo = Voice { speaker: Speaker.animal(:elephant), listener: Animal.hippo }
  expect to_hippo.say(slight) == "you think I am no stronger than a hare"
  expect to_hippo.say(Fact.ate_melons(:hippo).affirmed()) == "you ate the melons"
  expect to_hippo.say(Fact.liar(:hare).denied()) == "Hare is not a liar"
}

test "a statement never reads like its opposite" (statement: Statement, voice: Voice) {
  expect voice.say(statement) != voice.say(statement.opposite())
}

expect names([]) == "" and names([:hippo]) == "Hippo"
expect names([:elephant, :hippo, :parrot]) == "Elephant, Hippo and Parrot"
expect capitalized("a lion") == "A lion" and capitalized("") == ""
