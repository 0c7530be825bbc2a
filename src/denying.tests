// What the listeners make of it when a giant says that it has no such thought.
import ./playing { reply }

const slight_is_denied = "river; tell hippo elephant thinks you are weak; sunset;"

const lion_is_denied =
  "river; tell hippo elephant thinks there is a lion; forest; lead elephant; river;"

test "a giant that denies a slight is taken to have no opinion either way" {
  expect reply(
    slight_is_denied + "does hippo think elephant thinks she is {each("strong", "weak")}"
  ) == "No. That has not entered Hippo's head."
  expect reply(slight_is_denied + "why elephant").contains("""
    At 18:00 Elephant told Hippo that he did not think Hippo was no stronger than a hare, out of pride.
      He thought Hippo thought he thought Hippo was no stronger than a hare (on Hippo's word).
      He did not think Hippo was no stronger than a hare.
    """)
}

test "a giant that believes in no lion isn't taken to think it gone, and Hare is still shown up" {
  expect reply(lion_is_denied + "why elephant")
    .contains("Elephant told Hippo that he did not think a lion was on the prowl, out of pride.")
  expect reply(lion_is_denied + "mind hippo") == """
    Hippo thinks:
      Hare is a liar (having found it false that Elephant thinks a lion is on the prowl)
      Elephant thinks Hare is a liar (Hippo was there when he heard it from Hippo)
      Elephant thinks Hippo thinks Hare is a liar (Hippo said so)
    """
}

test "nor is a giant that does think it gone" {
  day = "forest; tell elephant the lion is gone;" + lion_is_denied
  expect reply(day + "does elephant think the lion is gone").starts_with("Yes.")
  expect reply(day + "does hippo think elephant thinks the lion is gone")
    == "No. That has not entered Hippo's head."
}

test "a listener that already took the giant to think the opposite still does" {
  day = "waterhole; lead parrot; forest; tell elephant the lion is gone; river;"
    + "whisper hippo elephant thinks there is a lion; forest; lead elephant; river;"
  expect reply(day + "tale").contains("I believe in no lion")
  expect reply(day + "does hippo think elephant thinks the lion is gone")
    == "No. That has not entered Hippo's head."
  expect reply(day + "does parrot think elephant thinks the lion is gone")
    == "Yes. Parrot thinks Elephant thinks the lion is gone (Parrot was there when he heard it from Hare)."
}

test "it's the same for Hippo" {
  day = "forest; hide elephant; river; tell hippo elephant is weak; tell hippo lion;"
    + "whisper hippo elephant is strong; whisper hippo the lion is gone; sunset;"
  (denied, opposite) = each(
    ("Elephant was no stronger than a hare", "elephant is strong"),
    ("a lion was on the prowl", "the lion is gone"),
  )

  expect reply(day + "why hippo").contains("Hippo told Elephant that she did not think {denied},")
  expect reply(day + "does parrot think hippo thinks {opposite}")
    == "No. That has not entered Parrot's head."
}
