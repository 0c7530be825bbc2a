// Day 2, on which the rope is tied from the start.
import ./playing { played, reply }
import ./savanna { Animal }
import ./world { World }

test "the rope is tied, and no animal knows" {
  expect reply("day 2; look").ends_with("The stump stands, with the rope tied to it.")
  expect reply("day 2;" + each("tie", "again; undo; tie")) == "The rope is tied already."
  animal = each(Animal.all)
  expect reply("day 2; mind {animal.name}") == "Nothing has entered {animal.title}'s head today."
  expect World.new(:knot).cast.position(animal) == World.new(:tug_of_war).cast.position(animal)
}

test "whoever comes to the field sees the knot" {
  day = "day 2; forest; lead elephant; field"
  expect reply(day) == """
    Hare hopped back to his field.
    Elephant took a long look at the knot. Now Elephant thought the rope was tied to the stump.
    [7:00, in the field. 33 moves until sunset.]
    """

  expect reply(day + "; does hippo think the rope is tied")
    == "No. That has not entered Hippo's head."
}
