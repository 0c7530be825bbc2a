// What the listeners make of it when Hare says what an animal thinks, and that animal is in sight.
import ./playing { believes, played, reply }

const parrot_is_brought = "tell parrot there is a lion; lead parrot;"
const gossip = "parrot thinks there is a lion;"

test "a listener that believes Hare doesn't think that the thinker caught him lying" {
  told = parrot_is_brought + "tell hippo {gossip}"
  expect reply(told + "mind hippo")
    == "Hippo thinks:\n  Parrot thinks a lion is on the prowl (on Hare's word)"
  expect reply(told + "does parrot think hippo thinks parrot thinks hare is a liar")
    == "No. That has not entered Parrot's head."
}

test "a listener that doesn't believe him still thinks so" {
  expect reply(parrot_is_brought + "tell elephant {gossip} mind elephant") == """
    Elephant thinks:
      Parrot thinks Hare is a liar (having found it false that Parrot thinks a lion is on the prowl)
    """
}

test "the thinker itself still catches the lie, unknown to the listener that believed it" {
  told = "lead elephant; tell hippo elephant thinks there are melons;"
  expect believes(played(told), :elephant, "hare is a liar")
  expect reply(told + "mind hippo")
    == "Hippo thinks:\n  Elephant thinks there are melons under the thorns (on Hare's word)"
}

test "true gossip about Parrot, told in front of her, doesn't cost the best ending" {
  day = "stage rinds; hide elephant; tell hippo elephant is weak; lead hippo; field;"
    + "dismiss hippo; tell hippo elephant thinks you are weak;"
    + "tell hippo elephant thinks there are melons; wait; challenge hippo; challenge elephant;"
    + "field; tie; pull; {parrot_is_brought} tell hippo {gossip} waterhole; hide parrot; sunset"
  expect played(day).world.ending() == :legend
}
