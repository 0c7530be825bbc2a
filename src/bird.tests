// Day 3, on which Parrot lives in the field until sunset.
import ./playing { played, reply }

test "Parrot starts in the field" {
  expect reply("day 3; look").contains("Hippo is at the river.\nParrot is in the field.\n")
  expect reply("day 3; go parrot") == "Hare is in the field already."
  expect reply("day 3; study parrot").contains("her home today is Hare's field")
  expect not reply("day {each(1, 2, 4, 5)}; study parrot").contains("field")
}

test "she sees what happens there, tells the giants and comes back" {
  expect reply("day 3; tie") == """
    Hare took the middle of the rope three times round the stump, and tied it off.
    Parrot took a long look at the knot. Now Parrot thought the rope was tied to the stump.
    Parrot knew something that she did not think Elephant knew, and it itched. She flew off to the forest.
    "Have you heard, Elephant?" shrieked Parrot. "The rope is tied to the stump!" Elephant believed it.
    [6:20, in the field. 35 moves until sunset.]
    """

  expect reply("day 3; tie; wait").contains("Hippo believed it.")
  expect reply("day 3; tie; wait; wait") == """
    Hare washed his ears, and waited.
    Parrot remembered her stomach, and went home to the field.
    [7:00, in the field. 33 moves until sunset.]
    """
}

test "she goes to the field when she is let go, and when she leaves a liar" {
  parting = each("dismiss parrot", "stage tracks")
  game = played("day 3; lead parrot; waterhole;" + parting)
  expect game.world.cast.position(:parrot).place == :field
}

test "at sunset she goes to the waterhole, even from beside Hare" {
  expect reply("day 3; tie; wait; wait; sunset").contains("""
    Hippo came to drink at the other.
    Parrot remembered her stomach, and went home to the waterhole.
    Above them in the fig tree sat Parrot, with her head on one side.
    """)
}

test "on the last move, her home is the field until the sun has set" {
  told = reply("day 3; lead parrot; waterhole;" + "wait;".repeat(33) + "dismiss parrot")
  expect told.contains("went home to the field.\nThen the sun went down")
  expect told.contains("went home to the waterhole.\nAbove them in the fig tree sat Parrot")
}

expect reply("day 3; {each("lead", "hide")} parrot; sunset").contains("Parrot was not in it.")
