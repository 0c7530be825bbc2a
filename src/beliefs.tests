fn verdict_on_hare(listener: Animal, statement: Statement) -> Verdict {
  Beliefs.new(listener, :tug_of_war).weigh(:hare, statement)
}

test "each giant doubts one kind of talk, and Parrot neither" {
  expect verdict_on_hare(:elephant, Fact.lion.affirmed()) == :needs_sign
  expect verdict_on_hare(:elephant, Fact.lion.denied()) == :believed
  expect verdict_on_hare(:elephant, Fact.melons.affirmed()) == :believed
  expect verdict_on_hare(:hippo, Fact.melons.affirmed()) == :needs_sign
  expect verdict_on_hare(:hippo, Fact.lion.affirmed()) == :believed
  expect verdict_on_hare(:parrot, each(Fact.lion, Fact.melons).affirmed()) == :believed
}

test "only Hippo takes Hare's word for what another thinks" {
  gossip = Fact.lion.affirmed()
  expect verdict_on_hare(:hippo, gossip.thought_by(:elephant)) == :believed
  expect verdict_on_hare(each(Animal.elephant, Animal.parrot), gossip.thought_by(:hippo))
    == :needs_witness
  expect Beliefs.new(:elephant, :tug_of_war).weigh(:animal(:parrot), gossip.thought_by(:hippo))
    == :believed
}

test "an insult is brushed off, but an invented thought is a lie" {
  expect verdict_on_hare(:elephant, Fact.weak(:elephant).affirmed()) == :knows_better
  expect verdict_on_hare(:elephant, Fact.lion.affirmed().thought_by(:elephant)) == :caught_lying
}

test "eyes beat ears" {
  var beliefs = Beliefs.new(:elephant, :tug_of_war)
  beliefs.discover(:melons, false, :seen)
  expect beliefs.weigh(:hare, Fact.melons.affirmed()) == :caught_lying
  expect not beliefs.has(:liar(:hare))
}

test "seeing the truth shows up whoever said otherwise" {
  var beliefs = Beliefs.new(:elephant, :tug_of_war)
  beliefs.accept(:hare, Fact.rope_on_stump.denied())
  beliefs.discover(:rope_on_stump, true, :seen)
  expect beliefs.has(:liar(:hare))
  expect beliefs.weigh(:hare, Fact.melons.affirmed()) == :distrusted
}

test "a giant's word about itself beats Hare's" {
  var beliefs = Beliefs.new(:hippo, :tug_of_war)
  beliefs.accept(:hare, Fact.weak(:elephant).affirmed())
  beliefs.accept(:animal(:elephant), Fact.weak(:elephant).denied())
  expect beliefs.has(:weak(:elephant), false) and beliefs.has(:liar(:hare))
}

test "seeing what one was told makes nobody a liar" {
  var beliefs = Beliefs.new(:hippo, :tug_of_war)
  beliefs.accept(:hare, Fact.rope_on_stump.affirmed())
  beliefs.discover(:rope_on_stump, true, :seen)
  expect not beliefs.has(:liar(:hare))
}
