// What the animals make of talk about themselves, and what they are pictured as making of it.
import ./playing { good_day, reply }

const slight_comes_out = "river; tell hippo elephant thinks you are weak; sunset;"

test "Hippo may be thought a liar for repeating gossip, but isn't pictured as thinking so herself" {
  expect reply(slight_comes_out + "mind elephant") == """
    Elephant thinks:
      the sun is setting (he saw it)
      Hare is a liar (he heard it from Hippo)
      Hippo thinks Hare is a liar (Hippo said so)
      Parrot thinks Hippo is a liar (having found it false that Elephant thinks Hippo is no stronger than a hare)
      Parrot thinks Hare is a liar (Elephant was there when she heard it from Elephant)
      Hippo thinks Elephant thinks Hippo is stronger than a hare (Elephant said so)
      Hippo thinks Elephant thinks Hare is a liar (Elephant was there when he heard it from Hippo)
      Hippo thinks Parrot thinks Hippo is a liar (having found it false that Elephant thinks Hippo is no stronger than a hare)
      Hippo thinks Parrot thinks Hare is a liar (Elephant was there when she heard it from Elephant)
      Parrot thinks Elephant thinks Hippo is stronger than a hare (Elephant said so)
      Parrot thinks Elephant thinks Hare is a liar (Elephant was there when he heard it from Hippo)
      Parrot thinks Hippo thinks Hare is a liar (Elephant was there when she heard it from Elephant)
    """

  expect reply(slight_comes_out + "mind hippo") == """
    Hippo thinks:
      the sun is setting (she saw it)
      Hare is a liar (having found it false that Elephant thinks Hippo is no stronger than a hare)
      Elephant thinks Hippo is stronger than a hare (Elephant said so)
      Elephant thinks Hare is a liar (Hippo was there when he heard it from Hippo)
      Parrot thinks Hippo is a liar (having found it false that Elephant thinks Hippo is no stronger than a hare)
      Parrot thinks Hare is a liar (Hippo was there when she heard it from Elephant)
      Elephant thinks Hippo thinks Hare is a liar (Hippo said so)
      Elephant thinks Parrot thinks Hippo is a liar (having found it false that Elephant thinks Hippo is no stronger than a hare)
      Elephant thinks Parrot thinks Hare is a liar (Hippo was there when she heard it from Elephant)
      Parrot thinks Elephant thinks Hippo is stronger than a hare (Elephant said so)
      Parrot thinks Elephant thinks Hare is a liar (Hippo was there when he heard it from Hippo)
      Parrot thinks Hippo thinks Hare is a liar (Hippo was there when she heard it from Elephant)
    """

  expect reply(slight_comes_out + "mind parrot") == """
    Parrot thinks:
      the sun is setting (she saw it)
      Hippo is a liar (having found it false that Elephant thinks Hippo is no stronger than a hare)
      Hare is a liar (she heard it from Elephant)
      Elephant thinks Hippo is stronger than a hare (Elephant said so)
      Elephant thinks Hare is a liar (Parrot was there when he heard it from Hippo)
      Hippo thinks Hare is a liar (Parrot was there when she heard it from Elephant)
      Elephant thinks Hippo thinks Hare is a liar (Hippo said so)
      Elephant thinks Parrot thinks Hippo is a liar (having found it false that Elephant thinks Hippo is no stronger than a hare)
      Elephant thinks Parrot thinks Hare is a liar (Parrot was there when she heard it from Elephant)
      Hippo thinks Elephant thinks Hippo is stronger than a hare (Elephant said so)
      Hippo thinks Elephant thinks Hare is a liar (Parrot was there when he heard it from Hippo)
      Hippo thinks Parrot thinks Hippo is a liar (having found it false that Elephant thinks Hippo is no stronger than a hare)
      Hippo thinks Parrot thinks Hare is a liar (Parrot was there when she heard it from Elephant)
    """
}

test "nobody is pictured as having found itself out, however deep the question" {
  day = each(slight_comes_out, good_day + "sunset;")
  thinkers = each("elephant think", "hippo think elephant thinks", "parrot think elephant thinks")
  expect reply(day + "does {thinkers} hippo thinks hippo is a liar").starts_with("No.")
}

test "gossip that an animal thinks itself a liar is weighed like any other" {
  expect reply("river; tell hippo elephant thinks elephant is a liar; mind hippo") == """
    Hippo thinks:
      Elephant thinks Elephant is a liar (on Hare's word)
    """

  expect reply("forest; tell elephant hippo thinks hippo is a liar").contains("a hare's word")
}
