import ./playing { believes, played, reply }

test "a sign convinces where talk doesn't" {
  expect believes(played("stage tracks; forest; lead elephant; field"), :elephant, "lion")
  expect believes(played("stage melon rinds; river; lead hippo; field"), :hippo, "melons")
}

test "a sign means nothing to one who hasn't been there" {
  expect not believes(played("stage tracks; forest; wait"), :elephant, "lion")
}

test "each giant reads the furrows as the other's" {
  game = played("stage furrows; forest; hide elephant; river; lead hippo; field")
  expect believes(game, :hippo, "elephant is weak") and believes(game, :hippo, "hippo is strong")
  expect believes(game, :elephant, "hippo thinks elephant is weak")
  expect not believes(game, :hippo, "elephant thinks hippo is weak")
}

test "one who sees a sign faked, even in secret, isn't fooled and knows Hare for a liar" {
  game = played("forest; {each("lead", "hide")} elephant; stage tracks; field; forest")
  expect not believes(game, :elephant, "lion") and believes(game, :elephant, "hare is a liar")
}

test "a sign that is made after an animal has left is a surprise when it comes back" {
  game = played("waterhole; lead parrot; field; dismiss parrot; stage rinds")
  expect not believes(game, :parrot, "melons")
  expect believes(played("stage rinds; waterhole; lead parrot; field"), :parrot, "melons")
}

test "old tracks don't frighten twice" {
  day = "stage tracks; forest; lead elephant; field; tell elephant the lion is gone; forest; field"
  expect believes(played(day), :elephant, "the lion is gone")
}

expect played("stage some fake lion tracks").world == played("stage tracks").world
expect reply("stage tracks; stage tracks") == "The lion tracks are here already."
