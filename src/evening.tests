import ./plans { good_day, short_good_day }
import ./playing { believes, played, reply }

fn ending(lines: Str) -> Ending { played(lines + "sunset").world.ending() }

const sow_distrust = "forest; tell elephant hippo is a liar; river; tell hippo elephant is a liar;"

test "each ending can be reached" {
  expect ending("") == :unfinished
  expect ending(good_day) == :chased
  expect ending(good_day + "waterhole; lead parrot; field;") == :hushed_up
  expect ending(good_day + sow_distrust) == :unsuspected
  expect ending(good_day + "waterhole; hide parrot;") == :legend
}

test "the day can also be won by fear, with Parrot to carry the slight" {
  day = "stage tracks; forest; hide elephant; river; tell hippo there is a lion; field;"
    + "tell elephant the lion is gone; river; tell hippo elephant thinks there is a lion; field;"
    + "tell hippo the lion is gone; waterhole; lead parrot; river; tell hippo elephant is weak;"
    + "dismiss parrot; tell hippo elephant thinks you are weak; challenge hippo; forest;"
    + "challenge elephant; field; tie; pull; waterhole; hide parrot;"

  expect ending(day) == :legend
}

test "at sunset the giants work out who had the other end" {
  before = played(good_day)
  after = played(good_day + "sunset")
  giant = each(Animal.elephant, Animal.hippo)
  expect believes(before, giant, "hare is on the rope") and believes(before, giant, "you are weak")
  expect believes(after, giant, "hare is not on the rope")
    and believes(after, giant, "you are strong")
  expect reply(good_day + "sunset").contains("has only two ends")
}

test "a hidden Parrot learns it all, and the giants think no differently than if she were away" {
  hidden = played(good_day + "waterhole; hide parrot; sunset")
  away = played(good_day + "waterhole; hide parrot; field; sunset")
  expect believes(hidden, :parrot, "hare is a liar") and not believes(away, :parrot, "hare lies")
  giant = each(Animal.elephant, Animal.hippo)
  expect hidden.world.cast.mind(giant) == away.world.cast.mind(giant)
}

test "waiting for sunset is the same as waiting out each turn" {
  expect played(good_day + "sunset").world.cast == played(good_day + "wait;".repeat(18)).world.cast
}

test "an ending only tells of a shared secret if both giants are in on it" {
  (told, untold) = ("waterhole; hide parrot; sunset", "waterhole; lead parrot; field; sunset")
  expect reply(good_day + told)
    .contains("two. Elephant thinks Hippo thinks it is a secret, and Hippo thinks Elephant does,")
  expect reply(good_day + untold).contains("and the giants walked past it")

  // Hippo won't hear a word against Hare, since it comes from Elephant.
  one_sided = good_day + "river; tell hippo elephant is a liar;"
  expect reply(one_sided + told)
    .contains("two. Elephant thinks it is a secret, and Hippo has never found Hare out, and nobody")
  expect reply(one_sided + untold).contains("and Elephant walked past it")
}

test "Parrot's tale isn't said to reach a giant that never finds Hare out" {
  evening = reply(good_day + sow_distrust + "waterhole; tell parrot I am on the rope; sunset")
  expect evening.contains("neither giant ever found him out")
  expect evening.contains("so did every creature with ears, except Elephant and Hippo.")
}

test "giants that take each other for liars part in a feud" {
  slanders = "tell elephant hippo is a liar; tell hippo elephant is a liar;"
  expect reply(short_good_day + slanders + "sunset").contains("""
    "You are a liar!" trumpeted Elephant. Hippo only sniffed.
    "You are a liar!" bellowed Hippo. Elephant only sniffed.
    Elephant turned his back on Hippo. What a mercy, he thought, to have one honest friend like Hare.
    Hippo swore never to speak to Elephant again. That nice Hare had been right about him.
    So Hare planted his field, and the rains came, and neither giant ever found him out.
    """)
}

test "a Parrot hidden anywhere but at the waterhole has no tale to tell" {
  expect reply(short_good_day + "hide parrot; field; sunset")
    .contains("(A safe ending, but the tale is never told. There is one better.)")
}
