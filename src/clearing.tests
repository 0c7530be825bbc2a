import ./plans { hippo_bolts }
import ./playing { believes, played, reply }
import ./savanna { Giant }
import ./work { Work }

const elephant_sees_hippo_see_rinds =
  "stage rinds; forest; hide elephant; river; lead hippo; field;"

fn one_side_cleared(giant: Giant) -> Work {
  var work = Work.new()
  work.clear_side(giant)
  work
}

test "a giant that secretly sees its rival learn of melons digs for them, once she has gone" {
  expect played(elephant_sees_hippo_see_rinds + "wait").world.work == Work.new()
  game = played(elephant_sees_hippo_see_rinds + "dismiss hippo; wait")
  expect game.world.work == one_side_cleared(:elephant)
  expect believes(game, :elephant, "hippo ate the melons")
  expect not believes(game, :elephant, "hare is a liar")
}

test "the same sight in the open moves nobody, since each knows that the other knows" {
  game = played("stage rinds; forest; lead elephant; river; lead hippo; field; dismiss hippo; wait")
  expect believes(game, :elephant, "hippo thinks elephant thinks melons")
  expect game.world.work == Work.new()
}

test "melons that the rival isn't thought to know of can wait" {
  expect played("forest; tell elephant melons; wait").world.work == Work.new()

  // Elephant knows that Hippo only trusts her nose.
  expect played("forest; hide elephant; river; tell hippo melons; wait").world.work == Work.new()
}

test "a giant bolts only once it thinks that its rival fears the lion too" {
  expect played("river; tell hippo lion; wait").world.work == Work.new()
  expect played(hippo_bolts).world.work == one_side_cleared(:hippo)
  game = played("stage tracks; forest; hide elephant; river; tell hippo lion; field")
  expect game.world.work == one_side_cleared(:elephant)
}

test "a giant stands its ground if it thinks that its rival would know why it ran" {
  exposed = "river; tell hippo elephant thinks you think lion; tell hippo lion;"
  expect played(exposed + "tell hippo elephant thinks lion").world.work == Work.new()
}

test "a frightened giant stays in the thorns until the lion is gone" {
  expect reply(hippo_bolts + "field; wait; lead hippo") == "Hippo isn't going anywhere just now."
  expect reply(hippo_bolts + "field; tell hippo the lion is gone").contains("home to the river")
}

test "a giant isn't talked out of what it has worked out, even if it had been told so first" {
  warning = each("", "whisper elephant hippo ate the melons;")
  day = elephant_sees_hippo_see_rinds + warning + "dismiss hippo; wait; forest;"
  expect reply(day + "tell elephant hippo did not eat the melons").contains("Elephant knew better.")
}

test "a giant that bolts to a side that's already clear goes through stubble" {
  again = hippo_bolts + "tell hippo the lion is gone; tell hippo there is a lion"
  expect reply(again).contains("She went through the stubble of Hare's field like a boulder,")
  expect reply(again + "; tale").contains("She went through the thorns of Hare's field")

  dug = elephant_sees_hippo_see_rinds + "dismiss hippo; wait; wait;"
  expect reply(dug + "stage tracks; hide elephant; tell hippo lion; field")
    .contains("He hit the stubble of Hare's field with his ears out,")
}

// Each way to move each giant. The drawn days seldom send one to a side that's already clear.
const tricks: List<Text> = [
  "{hippo_bolts} tell hippo no lion;",
  "field; stage tracks; hide elephant; tell hippo lion; field; tell elephant no lion;",
  "field; {elephant_sees_hippo_see_rinds} dismiss hippo; wait; wait;",
  "field; stage rinds; lead hippo; field; dismiss hippo; tell hippo elephant thinks melons; wait;",
]

test "a giant bolts through thorns until the fable has cleared its side, and stubble after" {
  giant = each(Giant.all)
  name = giant.animal.title
  var late_bolts = 0
  for first in tricks {
    for second in tricks {
      var is_clear = false
      for paragraph in reply(first + second + "tale").lines() {
        if paragraph.contains("{name}'s side of the field was cleared") { is_clear = true }
        if not paragraph.starts_with("\"A lion,\" thought {name}") { continue }
        expect paragraph.contains("the stubble of Hare's field") == is_clear
        expect paragraph.contains("thorns") != is_clear
        if is_clear { late_bolts += 1 }
      }
    }
  }

  expect late_bolts > 0
}
