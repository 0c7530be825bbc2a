// Day 4, on which everyone knows that everyone has seen the tracks and the rinds.
import ./playing { believes, played, reply }
import ./savanna { Animal, Sign }
import ./statements { Fact }
import ./world { World }

test "both signs are still at the waterhole" {
  expect reply("day 4; look").contains("""
    Parrot is at the waterhole.
    The lion tracks are at the waterhole.
    The melon rinds are at the waterhole.
    """)
  expect reply("day 4; waterhole; stage tracks") == "The lion tracks are here already."
}

test "every mind, and every picture of one, starts with the sight and nothing else" (
  thinkers: List<Animal>,
) {
  var mind = copy World.new(:open_secret).cast.mind(each(Animal.all))
  for thinker in thinkers { mind = mind.picture_of(thinker) }
  expect mind.beliefs.learned()
    == [(Fact.lion.affirmed(), :sign(Sign.tracks)), (Fact.melons.affirmed(), :sign(Sign.rinds))]
}

test "mind, does and why give the sight as the grounds" {
  expect reply("day 4; mind hippo").starts_with("""
    Hippo thinks:
      a lion is on the prowl (she saw the lion tracks)
      there are melons under the thorns (she saw the melon rinds)
      Elephant thinks a lion is on the prowl (Hippo was there when he saw the lion tracks)
    """)
  expect reply("day 4; does parrot think hippo thinks elephant thinks there are melons")
    == "Yes. Parrot thinks Hippo thinks Elephant thinks there are melons under the thorns "
      + "(Parrot was there when he saw the melon rinds)."
  expect reply("day 4; river; tell hippo elephant thinks you think the lion is gone; why") == """
    At 6:40 Hippo bolted into the thorns, out of fear.
      She thought a lion was on the prowl (she saw the lion tracks).
      She thought Elephant thought a lion was on the prowl (Hippo was there when he saw the lion tracks).
      She did not think Elephant thought she thought a lion was on the prowl.
    """
}

test "nobody has acted on it or spoken of it, and nobody will unless Hare meddles" {
  expect reply("day 4;" + "wait;".repeat(35) + "why") == "Nobody but Hare has done anything yet."
  expect reply("day 4; tale").ends_with("and had seen each other find them.")
  expect reply("day 4; sunset").contains("you have been upset about a lion")
}

test "the old signs have had their one effect, and a fresh one still works" {
  expect reply("day 4; waterhole") == """
    Hare strolled to the waterhole, under the old fig tree. Parrot was there.
    [6:20, at the waterhole. 35 moves until sunset.]
    """

  calmed = "day 4; stage tracks; forest; tell elephant the lion is gone; lead elephant;"
  expect not believes(played(calmed + "waterhole"), :elephant, "lion")
  expect believes(played(calmed + "field"), :elephant, "lion")
  expect reply("day 4; study elephant").contains("those have had their one effect on him.")
}
