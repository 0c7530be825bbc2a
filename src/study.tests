import ./playing { reply }

test "a study ticks off what the animal believes now" {
  expect reply("river; tell hippo lion; study hippo").contains("""
    Out of fear, she will flatten her side of the field if she:
      [x] thinks a lion is on the prowl
      [ ] thinks Elephant thinks a lion is on the prowl
      [x] doesn't think Elephant thinks Hippo thinks a lion is on the prowl
    """)
}

expect reply("study parrot").starts_with(
  "Parrot believes anything but Hare's word for what another thinks, and her gossip is first-hand."
)

test "a study warns that an animal won't take Hare's word for a thought just when it won't" {
  (day, listener, thinker) = (each(Day.all), each(Animal.all), each(Animal.all))
  if thinker == listener { return }
  start = "day {day.number()};"
  studied = reply(start + "study {listener.name}")
  answer = reply(start + "whisper {listener.name} {thinker.name} thinks there are melons")
  expect studied.contains("Hare's word") == answer.contains("would not take a hare's word")
  expect studied.contains("Hare's word") != answer.contains("{listener.title} believed it.")
}

test "a study tells what the day has changed, and what stands in the way" {
  studied = reply(
    "day 4; tell hippo elephant thinks she thinks the lion is gone; tell hippo the lion is gone;"
      + "tell elephant there are no melons; study elephant"
  )

  expect studied.contains("""
    or else have it from Parrot. Elephant has seen the tracks and the rinds at the waterhole, and those have had their one effect on him.
    Out of hunger, he will dig up his side of the field if he:
      [ ] thinks there are melons under the thorns
      [x] thinks Hippo thinks there are melons under the thorns
      [ ] doesn't think Hippo thinks Elephant thinks there are melons under the thorns
      [ ] doesn't think a lion is on the prowl
    """)
}

expect reply("day 3; study parrot").ends_with(
  "At sunset she is in her tree at the waterhole, unless she is with Hare. Until then, her home "
    + "today is Hare's field, and she sees all that is done there."
)
