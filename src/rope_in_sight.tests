// What an animal sees when it comes upon a giant that is holding the rope.
import ./plans { elephant_holds, hippo_bolts, hippo_holds }
import ./playing { believes, played, reply }

test "a led animal sees the rope, is seen to see it, and can tell of it" {
  day = hippo_holds + "waterhole; lead parrot; river"
  expect reply(day) == """
    Hare went down to the river, picking his way over the mud. Hippo was there.
    Parrot saw the rope in Hippo's teeth. Now Parrot thought Hippo had taken the rope.
    [8:00, at the river. 30 moves until sunset.]
    """

  expect reply(day + "; does parrot think hippo took the rope")
    == "Yes. Parrot thinks Hippo took the rope (she saw it)."
  expect reply(day + "; does hippo think parrot thinks hippo took the rope")
    == "Yes. Hippo thinks Parrot thinks Hippo took the rope (Hippo was there when she saw it)."
  expect reply(day + "; dismiss parrot").contains("\"Hippo took the rope!\" Elephant believed it.")
}

test "a hidden giant sees the rope without being noticed, and won't take the other end" {
  day = hippo_holds + "forest; hide elephant; river"
  expect reply(day).contains(
    "\nElephant (from hiding) saw the rope in Hippo's teeth. Now Elephant thought Hippo had taken "
      + "the rope.\n"
  )

  expect reply(day + "; does hippo think elephant thinks hippo took the rope")
    == "No. That has not entered Hippo's head."
  expect reply(day + "; tell hippo elephant is weak; forest; dismiss elephant; challenge elephant")
    .contains("But Elephant would not, for he thought Hippo had taken the rope.")
}

test "one that comes of its own accord sees the rope before it speaks" {
  day = elephant_holds + "waterhole; lead parrot; river; tell hippo there is a lion; dismiss parrot"
  expect reply(day).contains("""
    She flew off to the forest.
    Parrot saw the rope round Elephant's trunk. Now Parrot thought Elephant had taken the rope.
    "Have you heard, Elephant?"
    """)
  expect reply(day + "; does elephant think parrot thinks elephant took the rope")
    == "Yes. Elephant thinks Parrot thinks Elephant took the rope (Elephant was there when she saw it)."
}

test "the rope is seen after the signs" {
  // Hippo sees the sign made, but she's holding the rope by then.
  expect reply(hippo_holds + "stage rinds; waterhole; lead parrot; river").contains(
    "Now Parrot thought there were melons under the thorns.\nParrot saw the rope in Hippo's teeth."
  )
}

test "the sentence names only those to whom the rope is news" {
  both = hippo_holds + "forest; hide elephant; waterhole; lead parrot;"
  expect reply(both + "river")
    .contains("\nParrot and Elephant (from hiding) saw the rope in Hippo's teeth. Now Parrot")
  expect reply(both + "whisper elephant hippo took the rope; river").contains(
    "\nParrot saw the rope in Hippo's teeth. Now Parrot thought Hippo had taken the rope.\n"
  )

  expect not reply(both + "river; field; river").contains("rope")
}

test "the sight is firmer than hearsay, and shows up whoever said otherwise" {
  day = hippo_holds + "waterhole; lead parrot;"
  expect reply(
    day + "tell parrot hippo took the rope; river; whisper parrot hippo did not take the rope"
  ).contains("Parrot knew for a fact that this was false.")
  expect reply(day + "tell parrot hippo did not take the rope; river")
    .contains("Now Parrot thought Hippo had taken the rope. So Hare was a liar, thought Parrot.")
}

test "a rope that is seen being taken isn't told of twice" {
  expect reply("waterhole; lead parrot;" + hippo_holds.trim_suffix(";"))
    .contains("She clamped the rope in her teeth. Now Parrot thought Hippo had taken the rope.\n")
}

test "once the rope is let go, there is nothing to see" {
  letting_go = each("field; tie; pull;", "{hippo_bolts} field; tell hippo no lion;")

  game = played(hippo_holds + letting_go + "waterhole; lead parrot; river")
  expect not believes(game, :parrot, "hippo took the rope")
}
