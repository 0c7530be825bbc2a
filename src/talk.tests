import ./playing { believes, played, reply }

const parrot_hears_the_slight = "waterhole; lead parrot; river; tell hippo elephant is weak;"

test "Parrot carries what she has witnessed to the giant that it concerns, and goes home" {
  expect not believes(played(parrot_hears_the_slight), :elephant, "hippo thinks you are weak")
  game = played(parrot_hears_the_slight + "dismiss parrot; wait")
  expect believes(game, :elephant, "hippo thinks you are weak")
  expect not believes(game, :hippo, "elephant thinks hippo thinks elephant is weak")
  expect game.world.cast.position(:parrot).place == :waterhole
}

test "Parrot doesn't carry what Hare merely says that a giant thinks" {
  game = played("waterhole; tell parrot hippo thinks elephant is weak; wait; wait")
  expect not believes(game, :elephant, "hippo thinks you are weak")
}

test "Parrot keeps quiet while she is hidden" {
  game = played("waterhole; hide parrot; river; tell hippo elephant is weak; forest; wait")
  expect not believes(game, :elephant, "hippo thinks you are weak")
}

test "Parrot tells both giants if she catches Hare faking" {
  game = played("waterhole; stage tracks; wait")
  expect believes(game, each(Animal.all), "hare is a liar")
}

test "a giant can be turned against Parrot beforehand" {
  game = played("forest; tell elephant parrot is a liar; waterhole; stage tracks; wait; wait")
  expect not believes(game, :elephant, "hare is a liar") and believes(game, :hippo, "hare lies")
}

test "Parrot waits for a giant who is out" {
  away = "waterhole; lead parrot; river; tell hippo elephant is weak; dismiss parrot"
  game =
    played("stage tracks; forest; hide elephant; river; tell hippo lion; field;" + away + "; wait")
  expect game.world.cast.position(:parrot).place == :forest
  expect reply(parrot_hears_the_slight + "dismiss parrot; why")
    .contains("flew off to find Elephant")
}

test "Parrot tells a giant who is beside her, and doesn't fly off to look for him" {
  game = played("forest; lead elephant; waterhole; whisper parrot the rope is tied")
  expect game.world.cast.position(:parrot).place == :waterhole
  expect believes(game, :elephant, "the rope is tied")
}

const bring_elephant_to_hippo = "forest; lead elephant; river"

test "giants who meet with nothing on their minds say nothing" {
  expect reply(bring_elephant_to_hippo).contains("came face to face")
  expect not reply(bring_elephant_to_hippo).contains("\"")
}

test "giants who meet compare notes, and an invented slight comes out" {
  game = played("river; tell hippo elephant thinks you are weak;" + bring_elephant_to_hippo)
  expect not believes(game, :hippo, "elephant thinks you are weak")
  expect believes(game, each(Animal.elephant, Animal.hippo), "hare is a liar")
}

test "an insult in the open is settled on the spot" {
  game = played(bring_elephant_to_hippo + "; tell hippo elephant is weak")
  expect not believes(game, :elephant, "hippo thinks you are weak")
}

test "a denial of the theft points to Hare" {
  raid = "stage rinds; forest; hide elephant; river; lead hippo; field; dismiss hippo; wait;"
  expect reply(raid + bring_elephant_to_hippo).contains("that you enjoyed my melons")
  expect believes(played(raid + bring_elephant_to_hippo), :elephant, "hare is a liar")
}

test "giants who take each other for liars learn nothing from meeting" {
  feud = "forest; tell elephant hippo is a liar; river; tell hippo elephant is a liar;"
  game = played(feud + "tell hippo elephant thinks you are weak;" + bring_elephant_to_hippo)
  expect not believes(game, each(Animal.elephant, Animal.hippo), "hare is a liar")
}

test "a giant only agrees with what it has heard the other say" {
  assembled = reply(bring_elephant_to_hippo + "; stage tracks")
  expect not assembled.contains("Elephant agreed")
  quarrel = reply(bring_elephant_to_hippo + "; tell hippo elephant is weak")
  expect quarrel.count("Hare is a liar") == 2 and quarrel.count(" agreed") <= 1
}

test "Hare is shown up by the truth, even if a sign or Parrot had said the same as he did" {
  after_a_sign = "stage furrows; river; lead hippo; field; tell hippo elephant is weak;"
    + "tell hippo elephant thinks you think he is weak; forest"
  before_parrot = "river; tell hippo elephant thinks you are weak; waterhole; lead parrot; forest;"
    + "tell elephant hippo is weak; whisper elephant hippo is strong; river; dismiss parrot;"
    + bring_elephant_to_hippo
  expect believes(played(each(after_a_sign, before_parrot)), :hippo, "hare is a liar")
}
