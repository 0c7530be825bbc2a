import ./plans { hippo_bolts, hippo_holds }
import ./playing { believes, played, reply }

const sting_both = "forest; hide elephant; river; tell hippo elephant is weak; dismiss elephant;"
  + "tell hippo elephant thinks you are weak;"

const hand_out_rope = sting_both + "challenge hippo; forest; challenge elephant; field;"

test "a giant won't pull against a hare until it thinks that its rival doubts it" {
  expect reply("forest; challenge elephant").contains(
    "Elephant would not, for he did not think Hippo thought he was no stronger than a hare."
  )

  // What Hippo really thinks is beside the point.
  unheard = played("river; tell hippo elephant is weak; forest; challenge elephant")
  expect not unheard.world.is_holding_rope(:elephant)
}

test "two giants pull the stump, and each thinks that Hare has matched it" {
  game = played(hand_out_rope + "tie; pull")
  expect game.world.work.is_stump_out
  expect believes(game, :elephant, "you are weak") and believes(game, :hippo, "you are weak")
  expect not believes(game, :hippo, "elephant took the rope")
}

test "an untied rope wastes the tug, and neither giant risks another" {
  game = played(hand_out_rope + "pull; tie; river; challenge hippo")
  expect not game.world.work.is_stump_out and not game.world.is_holding_rope(:hippo)
}

test "one giant isn't enough" {
  expect not played(sting_both + "challenge hippo; field; tie; pull").world.work.is_stump_out
  expect believes(played(sting_both + "challenge hippo; field; pull"), :hippo, "hare is a liar")
}

test "a giant that has seen the knot, or its rival take the rope, refuses" {
  expect reply(sting_both + "field; tie; river; lead hippo; field; river; challenge hippo")
    .contains("for she thought the rope was tied to the stump")
  expect reply(
    sting_both + "forest; hide elephant; river; challenge hippo; forest; challenge elephant"
  ).contains("Hippo had taken the rope")
}

test "a giant that hears of the trick while it waits doesn't heave" {
  game = played(hand_out_rope + "tie; river; tell hippo the rope is tied; field; pull")
  expect not game.world.work.is_stump_out
}

test "a watcher who sees both ends taken works out the rest" {
  game = played(
    sting_both + "waterhole; hide parrot; river; challenge hippo; forest; challenge elephant"
  )
  expect believes(game, :parrot, "hare is not on the rope")
  expect believes(game, :parrot, "hare is a liar")
}

test "a watcher still knows what he saw after he has also heard it confessed" {
  day = "stage furrows; river; hide hippo; forest; lead elephant; field; dismiss elephant;"
    + "dismiss hippo; forest; hide elephant; river; challenge hippo; lead elephant"
  expect reply(day).contains("I took a rope from that hare today")
  expect reply(day + "; whisper elephant hippo did not take the rope")
    .contains("Elephant knew for a fact that this was false.")
}

test "a giant that bolts drops the rope" {
  game = played(hand_out_rope + "river; {hippo_bolts}")
  expect not game.world.is_holding_rope(:hippo)
}

expect reply("pull").starts_with("Nobody is holding the rope")
expect reply("river; tie").starts_with("Hare has to be at the stump")
expect reply("river; lead hippo; field; challenge hippo").ends_with("challenged at the river.")

test "the fable tells of a rope that comes slack, one that's dropped, and a stalemate" {
  expect reply(hippo_holds + "field; pull").contains("""
    At the river, Hippo thought of Elephant's sneer, and heaved.
    Hippo went over backward, and the whole rope came snaking after, with nobody on the end of it. Now Hippo thought Hare was not on the far end of the rope. So Hare was a liar, thought Hippo.
    """)

  dropped = hippo_holds + "field; tie; {hippo_bolts}"
  expect reply(dropped + "tale").contains("Hippo let the rope fall.\n\"A lion,\" thought Hippo")
  expect reply(dropped + "look") == """
    Hare is at the river.
    Elephant is in the forest.
    Hippo is in the field, cowering until she hears that the lion is gone.
    Parrot is at the waterhole.
    Elephant's side of the field is all thorns.
    Hippo's side of the field is clear.
    The stump stands, with the rope tied to it.
    """

  expect reply(hand_out_rope + "pull").contains(
    "It was the greatest tug-of-war there ever was, and it moved nothing at all. So he was no "
      + "stronger than a hare, thought Elephant. So she was no stronger than a hare, thought Hippo."
  )
}
