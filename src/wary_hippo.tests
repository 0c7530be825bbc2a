// Day 5, on which Hippo won't take Hare's word for what another thinks.
import ./calendar { Day }
import ./mind { Mind, Scene }
import ./playing { believes, played, reply }
import ./savanna { Animal, Speaker }
import ./statements { Fact }

test "Hippo turns down Hare's gossip, and one who overhears knows that she does" {
  day = "day 5; forest; hide elephant; river; tell hippo parrot thinks there is a lion"
  expect reply(day) == """
    "Parrot thinks a lion is on the prowl," Hare told Hippo. Hippo would not take a hare's word for what was in another's head. Elephant, in hiding, would not take a hare's word for what was in another's head.
    [7:20, at the river. 32 moves until sunset.]
    """

  expect reply(day + "; does elephant think hippo thinks parrot thinks there is a lion")
    == "No. That has not entered Elephant's head."
}

test "she still takes his word about a lion, and Parrot's about Elephant" {
  expect believes(played("day 5; river; tell hippo lion"), :hippo, "lion")
  carried = "day 5; waterhole; lead parrot; forest; tell elephant hippo is weak; dismiss parrot"
  expect believes(played(carried), :hippo, "elephant thinks you are weak")
}

test "every picture of her is as wary as she is, on that day alone and of Hare alone" (
  thinkers: List<Animal>,
) {
  day = each(Day.all)
  (speaker, subject) = each(
    (Speaker.hare, Animal.elephant),
    (Speaker.animal(:parrot), Animal.elephant),
    (Speaker.animal(:elephant), Animal.parrot),
  )

  gossip = Fact.lion.affirmed().thought_by(subject)
  var mind =
    Mind.new(:hippo, day).after(Scene { event: :said(speaker, gossip), company: Animal.all })
  for thinker in thinkers { mind = mind.picture_of(thinker) }
  expect mind.picture_of(:hippo).believes(gossip) == not (day is :wary_hippo and speaker is :hare)
}

expect reply("day 5; study hippo").starts_with(
  "Hippo is anxious, and wary. She will believe in any danger. As for what Elephant thinks, she "
    + "won't take Hare's word. She must see or hear him learn it, or else have it from Parrot. "
    + "About food she trusts only her own eyes and nose. Elephant knows all this.\nOut of hunger"
)
