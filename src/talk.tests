import ./playing { believes, played, reply }

const parrot_hears_the_slight = "waterhole; lead parrot; river; tell hippo elephant is weak;"

test "Parrot carries what she has witnessed to the giant that it concerns, and goes home" {
  expect not believes(played(parrot_hears_the_slight), :elephant, "hippo thinks you are weak")
  game = played(parrot_hears_the_slight + "dismiss parrot; wait")
  expect believes(game, :elephant, "hippo thinks you are weak")
  expect not believes(game, :hippo, "elephant thinks hippo thinks elephant is weak")
  expect game.world.cast.position(:parrot).place == :waterhole
}

test "Parrot doesn't carry what Hare merely says that a giant thinks" {
  game = played("waterhole; tell parrot hippo thinks elephant is weak; wait; wait")
  expect not believes(game, :elephant, "hippo thinks you are weak")
}

test "Parrot keeps quiet while she is hidden" {
  game = played("waterhole; hide parrot; river; tell hippo elephant is weak; forest; wait")
  expect not believes(game, :elephant, "hippo thinks you are weak")
}

test "Parrot tells both giants if she catches Hare faking" {
  game = played("waterhole; stage tracks; wait")
  expect believes(game, each(Animal.all), "hare is a liar")
}

test "a giant can be turned against Parrot beforehand" {
  game = played("forest; tell elephant parrot is a liar; waterhole; stage tracks; wait; wait")
  expect not believes(game, :elephant, "hare is a liar") and believes(game, :hippo, "hare lies")
}

test "Parrot waits for a giant who is out" {
  away = "waterhole; lead parrot; river; tell hippo elephant is weak; dismiss parrot"
  game =
    played("stage tracks; forest; hide elephant; river; tell hippo lion; field;" + away + "; wait")
  expect game.world.cast.position(:parrot).place == :forest
  expect reply(parrot_hears_the_slight + "dismiss parrot; why")
    .contains("flew off to find Elephant")
}
