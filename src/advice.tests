import ./days { at_each_point, random_day }
import ./plans { good_day, hippo_bolts }
import ./playing { answer_to, believes, played, reply, type_in }

test "a study ticks off what the animal believes now" {
  expect reply("river; tell hippo lion; study hippo").contains("""
    Out of fear, she will flatten her side of the field if she:
      [x] thinks a lion is on the prowl
      [ ] thinks Elephant thinks a lion is on the prowl
      [x] doesn't think Elephant thinks Hippo thinks a lion is on the prowl
    """)
}

test "a player who does just as the hints say reaches the best ending" {
  steps = [
    ("Hippo is the easier", "river; {hippo_bolts}"),
    ("Hippo will stay in the thorns", "field; tell hippo the lion is gone"),
    ("Elephant must see", "stage rinds; forest; hide elephant; river; lead hippo; field"),
    ("Elephant must see", "dismiss hippo; wait"),
    ("Elephant needs his pride", "waterhole; lead parrot; river; tell hippo elephant is weak"),
    ("Elephant needs his pride", "dismiss parrot"),
    ("Challenge Elephant", "forest; challenge elephant"),
    ("Hippo needs her pride", "river; tell hippo elephant thinks she is weak"),
    ("Challenge Hippo", "challenge hippo"),
    ("Both ends are held", "field; tie; pull"),
    ("The work is done", "waterhole; hide parrot"),
    ("The stage is set", "sunset"),
  ]

  var game = played("")
  for (hinted, moves) in steps {
    expect type_in(edit game, "hint").starts_with(hinted)
    _ = type_in(edit game, moves)
  }

  expect game.world.ending() == :legend
}

test "no hint sends an eavesdropper to Hippo while she holds the rope" {
  cleared = "stage rinds; forest; hide elephant; river; lead hippo; field; dismiss hippo; river;"
    + "tell hippo elephant thinks you are weak; tell hippo elephant thinks there are melons; wait;"
  expect reply(cleared + "challenge hippo; hint")
    == "Elephant needs his pride stung, but whoever comes near Hippo now will see the rope. "
      + "You may have to \"undo\" her challenge."
  expect reply(cleared + each("hint", "challenge hippo; undo; hint"))
    .starts_with("Elephant needs his pride stung. Have him, or Parrot, overhear you")
}

expect reply(good_day + "hint").starts_with("The work is done")
expect reply("forest; stage tracks; hint").contains("while he thinks Hare is a liar")

test "no hint on day 1 is to talk to a giant that thinks Hare a liar" {
  expect reply(hippo_bolts + "field; stage tracks; hint")
    == "Hippo won't listen while she thinks Hare is a liar. You may have to \"undo\" a few moves."
}

test "on any day, the hint is that a giant won't listen just when that is what holds Hare up" (
  seed: u32,
) {
  set_time_limit(120s)
  at_each_point(random_day(seed, each(Day.all)), game => {
    if game.world.is_over() or game.world.work.is_all_done() { return }
    advised = answer_to(game, "hint")
    for giant in Giant.all {
      animal = giant.animal
      is_needed = not game.world.work.is_cleared_by(giant)
        or game.world.cast.position(animal).stance is :cowering
      is_deaf = is_needed and believes(game, animal, "hare is a liar")

      // Whatever is wrong with Elephant is mentioned first.
      is_put_off = giant is :hippo
        and ["Elephant won't", "Elephant will stay", "Parrot will tell Elephant"].any(
          words => advised.starts_with(words)
        )
      expect advised.starts_with("{animal.title} won't listen") == (is_deaf and not is_put_off)
    }
  })
}

expect reply("study parrot").starts_with(
  "Parrot believes anything but Hare's word for what another thinks, and her gossip is first-hand."
)

test "a study warns that an animal won't take Hare's word for a thought just when it won't" {
  (day, listener, thinker) = (each(Day.all), each(Animal.all), each(Animal.all))
  if thinker == listener { return }
  start = "day {day.number()};"
  studied = reply(start + "study {listener.name}")
  answer = reply(start + "whisper {listener.name} {thinker.name} thinks there are melons")
  expect studied.contains("Hare's word") == answer.contains("would not take a hare's word")
  expect studied.contains("Hare's word") != answer.contains("{listener.title} believed it.")
}

test "a study tells what the day has changed, and what stands in the way" {
  studied = reply(
    "day 4; tell hippo elephant thinks she thinks the lion is gone; tell hippo the lion is gone;"
      + "tell elephant there are no melons; study elephant"
  )

  expect studied.contains("""
    or else have it from Parrot. Elephant has seen the tracks and the rinds at the waterhole, and those have had their one effect on him.
    Out of hunger, he will dig up his side of the field if he:
      [ ] thinks there are melons under the thorns
      [x] thinks Hippo thinks there are melons under the thorns
      [ ] doesn't think Hippo thinks Elephant thinks there are melons under the thorns
      [ ] doesn't think a lion is on the prowl
    """)
}

expect reply("day 3; study parrot").ends_with(
  "At sunset she is in her tree at the waterhole, unless she is with Hare. Until then, her home "
    + "today is Hare's field, and she sees all that is done there."
)
