import ./playing { believes, played, reply }

test "a led animal goes where Hare goes, and hears in the open" {
  game = played("waterhole; lead parrot; river; tell hippo there is a lion")
  expect believes(game, :parrot, "lion") and believes(game, :hippo, "parrot thinks lion")
}

test "a hidden animal hears, and nobody thinks that it did" {
  game = played("forest; hide elephant; river; tell hippo elephant is weak")
  expect believes(game, :elephant, "hippo thinks elephant is weak")
  expect game.world.cast.mind(:hippo)
    == played("river; tell hippo elephant is weak").world.cast.mind(:hippo)
}

test "a hidden animal doesn't hear a whisper" {
  game = played("forest; hide elephant; river; whisper hippo elephant is weak")
  expect not believes(game, :elephant, "hippo thinks elephant is weak")
}

test "nobody can hide while another is looking, or is already hiding" {
  expect reply("waterhole; lead parrot; forest; hide elephant")
    == "Elephant can't slip out of sight while Parrot is watching."
  expect reply("waterhole; hide parrot; forest; hide elephant")
    == "There is only cover for one, and Parrot has it."
}

test "a dismissed animal goes home" {
  game = played("forest; lead elephant; field; dismiss elephant")
  expect game.world.cast.position(:elephant).place == :forest
  expect reply("forest; dismiss elephant") == "Elephant isn't following Hare."
}

test "nobody follows a known liar" {
  caught = "forest; hide elephant; river; tell hippo elephant thinks there is a lion;"
  expect played(caught).world.cast.position(:elephant).place == :forest
  expect reply(caught + "forest; lead elephant")
    .contains("Elephant would not, for he thought Hare was a liar.")
}

test "a follower that finds Hare out in a quarrel goes no further with him" {
  day = "stage rinds; river; tell hippo elephant thinks you are weak; forest; lead elephant; river"
  expect believes(played(day), :elephant, "hare is a liar")
  game = played(day + "; field")
  expect not believes(game, :elephant, "melons")
  expect game.world.cast.position(:elephant).place == :forest
}

test "why gives the beliefs of that moment, and not today's" {
  day = "forest; lead elephant; tell elephant you think there is a lion;"
  expect reply(day + "why elephant") == """
    At 6:40 Elephant went along with Hare, out of pride.
      He thought there was something worth seeing (he heard it from Hare).
      He did not think Hare was a liar.
    At 7:00 Elephant went home, out of pride.
      He thought Hare was a liar (having found it false that he thought a lion was on the prowl).
    """

  expect reply(day + "why").starts_with("At 7:00")
  expect reply("why") == "Nobody but Hare has done anything yet."
}
