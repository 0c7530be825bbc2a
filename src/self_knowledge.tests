// What the animals make of talk about themselves, and what they are pictured as making of it.
import ./plans { elephant_holds, good_day }
import ./playing { reply }

const slight_comes_out = "river; tell hippo elephant thinks you are weak; sunset;"

test "Hippo may be thought a liar for repeating gossip, but isn't pictured as thinking so herself" {
  expect reply(slight_comes_out + "mind elephant") == """
    Elephant thinks:
      the sun is setting (he saw it)
      Hare is a liar (he heard it from Hippo)
      Hippo thinks Hare is a liar (Hippo said so)
      Parrot thinks Hippo is a liar (having found it false that Elephant thinks Hippo is no stronger than a hare)
      Parrot thinks Hare is a liar (Elephant was there when she heard it from Elephant)
      Hippo thinks Elephant thinks Hare is a liar (Elephant was there when he heard it from Hippo)
      Hippo thinks Parrot thinks Hippo is a liar (having found it false that Elephant thinks Hippo is no stronger than a hare)
      Hippo thinks Parrot thinks Hare is a liar (Elephant was there when she heard it from Elephant)
      Parrot thinks Elephant thinks Hare is a liar (Elephant was there when he heard it from Hippo)
      Parrot thinks Hippo thinks Hare is a liar (Elephant was there when she heard it from Elephant)
    """

  expect reply(slight_comes_out + "mind hippo") == """
    Hippo thinks:
      the sun is setting (she saw it)
      Hare is a liar (having found it false that Elephant thinks Hippo is no stronger than a hare)
      Elephant thinks Hare is a liar (Hippo was there when he heard it from Hippo)
      Parrot thinks Hippo is a liar (having found it false that Elephant thinks Hippo is no stronger than a hare)
      Parrot thinks Hare is a liar (Hippo was there when she heard it from Elephant)
      Elephant thinks Hippo thinks Hare is a liar (Hippo said so)
      Elephant thinks Parrot thinks Hippo is a liar (having found it false that Elephant thinks Hippo is no stronger than a hare)
      Elephant thinks Parrot thinks Hare is a liar (Hippo was there when she heard it from Elephant)
      Parrot thinks Elephant thinks Hare is a liar (Hippo was there when he heard it from Hippo)
      Parrot thinks Hippo thinks Hare is a liar (Hippo was there when she heard it from Elephant)
    """

  expect reply(slight_comes_out + "mind parrot") == """
    Parrot thinks:
      the sun is setting (she saw it)
      Hippo is a liar (having found it false that Elephant thinks Hippo is no stronger than a hare)
      Hare is a liar (she heard it from Elephant)
      Elephant thinks Hare is a liar (Parrot was there when he heard it from Hippo)
      Hippo thinks Hare is a liar (Parrot was there when she heard it from Elephant)
      Elephant thinks Hippo thinks Hare is a liar (Hippo said so)
      Elephant thinks Parrot thinks Hippo is a liar (having found it false that Elephant thinks Hippo is no stronger than a hare)
      Elephant thinks Parrot thinks Hare is a liar (Parrot was there when she heard it from Elephant)
      Hippo thinks Elephant thinks Hare is a liar (Parrot was there when he heard it from Hippo)
      Hippo thinks Parrot thinks Hippo is a liar (having found it false that Elephant thinks Hippo is no stronger than a hare)
      Hippo thinks Parrot thinks Hare is a liar (Parrot was there when she heard it from Elephant)
    """
}

test "nobody is pictured as having found itself out, however deep the question" {
  day = each(slight_comes_out, good_day + "sunset;")
  thinkers = each("elephant think", "hippo think elephant thinks", "parrot think elephant thinks")
  expect reply(day + "does {thinkers} hippo thinks hippo is a liar").starts_with("No.")
}

test "gossip that an animal thinks itself a liar is weighed like any other" {
  expect reply("river; tell hippo elephant thinks elephant is a liar; mind hippo") == """
    Hippo thinks:
      Elephant thinks Elephant is a liar (on Hare's word)
    """

  expect reply("forest; tell elephant hippo thinks hippo is a liar").contains("a hare's word")
}

test "flattery is no news to a giant" {
  expect reply("forest; tell elephant you are strong") == """
    "You are stronger than a hare," Hare told Elephant. Elephant knew that already.
    [6:40, in the forest. 34 moves until sunset.]
    """

  expect reply("forest; tell elephant you are strong; does elephant think he is strong")
    == "Yes. Elephant thinks Elephant is stronger than a hare (he always has)."
  expect reply("forest; tell elephant you are strong; mind elephant")
    == "Nothing has entered Elephant's head today."
}

test "an animal knows its own deeds, honesty and thoughts, and learns nothing from hearing them" {
  day = "river; tell hippo there is a lion; tell hippo elephant thinks there are melons;"
  words = each(
    "you think there is a lion",
    "you did not eat the melons",
    "you are not a liar",
    "you did not take the rope",
    "you think you are not a liar",
    "you think you did not take the rope",
    "you think elephant thinks there are melons",
    "you think elephant thinks elephant is not a liar",
  )

  speech = "{each("tell", "whisper")} hippo {words}"
  expect reply(day + speech).contains(" Hippo knew that already.\n")
  expect reply(day + "does hippo think {words}").starts_with("Yes.")
  expect reply(day + speech + "; mind hippo") == reply(day + "mind hippo")
}

test "a secret listener knows it already, or knows better" {
  day = "forest; hide elephant; river; tell hippo elephant is strong"
  expect reply(day).contains("Hippo believed it. Elephant, in hiding, knew that already.\n")
  expect reply(day + "; tell hippo elephant is weak").contains(
    "Elephant, in hiding, knew better. Now he thought Hippo thought he was no stronger than a hare."
  )
}

test "a giant that has pulled in vain knows that it's weak, and that it took the rope" {
  day = "river; tell hippo elephant thinks you are weak; challenge hippo; field; tie; pull; river;"
  expect reply(day + "tell hippo you are weak").contains("Hippo knew that already.")
  expect reply(day + "tell hippo you took the rope").contains("Hippo knew that already.")
  expect reply(day + "tell hippo you are strong").contains("Hippo knew better.")
  expect reply(day + "tell hippo you did not take the rope").contains("So Hare was a liar")
}

test "a giant that saw itself take the rope catches Hare denying it" {
  day = "tell hippo elephant thinks you are weak; challenge hippo;"
  lie = "tell hippo you did not take the rope"
  expect reply(day + lie) == """
    "You did not take the rope," Hare told Hippo. Hippo knew for a fact that this was false. So Hare was a liar, thought Hippo.
    [7:20, at the river. 32 moves until sunset.]
    """

  expect reply(day + lie + "; tell hippo lion").contains("Hippo would not listen to a liar.")
  expect reply(elephant_holds + "whisper elephant you did not take the rope")
    .contains("So Hare was a liar, thought Elephant.")
}

test "other talk of a giant's strength or deeds is no lie" {
  day = "tell hippo elephant thinks you are weak; challenge hippo;"
  expect reply(day + "tell hippo you {each("ate the melons", "are weak")}").contains("knew better.")
  expect reply("tell hippo you took the rope").contains("Hippo knew better.")
}

test "it's the same when Parrot or a giant speaks" {
  expect reply("waterhole; lead parrot; forest; tell elephant melons; lead elephant; river")
    .contains("melons under the thorns!\" Elephant knew that already. Now he thought Hippo thought")
  expect reply(good_day + "sunset")
    .contains("\"No stronger than a hare, is it?\" Hippo knew that already.\n")
}

test "a listener that disagrees still says so, and a known liar still isn't listened to" {
  expect reply("forest; tell elephant you are {each("weak", "a liar")}").contains("knew better.")
  expect reply("forest; tell elephant you think hippo thinks lion").contains("knew better.")
  caught = "forest; tell elephant you think there is a lion"
  expect reply(caught).contains("knew for a fact that this was false. So Hare was a liar")
  expect reply(caught + "; tell elephant you are strong").contains("would not listen to a liar.")
}

test "gossip that a giant thinks well of itself is listed with its teller" {
  words = each("is not a liar", "did not take the rope")
  expect reply("river; tell hippo elephant thinks elephant {words}; mind hippo")
    == "Hippo thinks:\n  Elephant thinks Elephant {words} (on Hare's word)"
}
