// Hare walks over by himself to the animal that a move is for.
import ./calendar { Day }
import ./chronicle { Turn, turns_in_a_day }
import ./commands
import ./days { day_of_calls, random_day, wound_back }
import ./game { Game }
import ./plans { good_day, hippo_bolts, hippo_holds, short_good_day }
import ./playing { played, reply, type_in }
import ./savanna { Animal }

const taken_back = "No, says the storyteller, that is not how it went."

test "the walk and the move take two moves, and have one answer with one clock" {
  expect reply("tell hippo there is a lion") == """
    Hare went down to the river, picking his way over the mud. Hippo was there.
    "A lion is on the prowl," Hare told Hippo. Hippo believed it.
    [6:40, at the river. 34 moves until sunset.]
    """

  expect reply("tell hippo there is a lion; mind hippo")
    == "Hippo thinks:\n  a lion is on the prowl (she heard it from Hare)"
}

test "one undo takes back both" {
  expect reply("tell hippo there is a lion; undo")
    == "{taken_back}\n[6:00, in the field. 36 moves until sunset.]"
  expect played("tell hippo there is a lion; undo") == Game.new(:tug_of_war)
  expect reply("challenge elephant; lead parrot; whisper hippo elephant thinks lion; undo; undo")
    == "{taken_back}\n[6:40, in the forest. 34 moves until sunset.]"
}

test "a hidden follower comes along, and overhears" {
  spied = "hide elephant; tell hippo elephant is weak;"
  asked = "does elephant think hippo thinks he is weak"
  expect reply(spied + asked).starts_with("Yes.")
  expect reply(spied + "why elephant").starts_with("At 6:40 Elephant crept after Hare")
  expect reply(spied + "undo;" + asked) == "No. That has not entered Elephant's head."
  expect reply(spied + "undo; tale") == reply("forest; hide elephant; tale")
}

test "Hare goes to where the animal is now, and not to its home" {
  expect reply(hippo_bolts + "whisper hippo the lion is gone") == """
    Hare hopped back to his field. Hippo was there.
    "The lion is gone," Hare whispered in Hippo's ear. Hippo believed it.
    Hippo remembered her stomach, and went home to the river.
    [7:40, in the field. 31 moves until sunset.]
    """
}

test "the animals have their turn between the walk and the move" {
  cowering = "day 4; lead parrot; tell hippo elephant thinks you think the lion is gone;"
  expect reply(cowering + "hint")
    == "Hippo will stay in the thorns until somebody tells her that the lion is gone."
  expect reply(cowering + "tell hippo the lion is gone") == """
    Hare hopped back to his field. Hippo was there.
    "Have you heard, Hippo?" shrieked Parrot. "Elephant thinks you think a lion is on the prowl!" Hippo believed it.
    "The lion is gone," Hare told Hippo. Hippo believed it. Parrot believed it.
    Hippo remembered her stomach, and went home to the river.
    [8:00, in the field. 30 moves until sunset.]
    """
}

test "an animal that says no has still cost both moves" {
  expect reply("challenge elephant").ends_with("""
    But Elephant would not, for he did not think Hippo thought he was no stronger than a hare.
    [6:40, in the forest. 34 moves until sunset.]
    """)
}

test "a day can be won with no walk typed but those to the field" {
  short = short_good_day + "hide parrot; sunset"
  expect played(short).world.ending() == :legend
  expect played(short).world == played(good_day + "waterhole; hide parrot; sunset").world
}

test "every way of typing the five commands makes Hare walk" {
  line = each(
    "Tell her that there is a lion.",
    "whisper to the hippopotamus melons",
    "lead hippo",
    "bring hippo",
    "hide her",
    "challenge hippo",
    "give the rope to Hippo",
    "give hippo the rope",
  )

  expect played(line).world.turn == 2
  expect played(line).world == played("go hippo; {line}").world
}

test "nothing else makes him walk" {
  var game = played(hippo_holds + "waterhole")
  before = copy game
  _ = type_in(
    edit game,
    "dismiss hippo; tie; pull; study hippo; mind hippo; why hippo; does hippo think lion;"
      + "tell hippo zebra; challenge parrot",
  )

  expect game == before
  expect played("river; waterhole; stage tracks").world.signs == [(:tracks, :waterhole)]
}

test "Hare stays put if the move would be refused when he got there, and says why" {
  errand = "lead parrot; tell hippo elephant is weak; dismiss parrot;"
  (earlier, line, answer) = each(
    // The walk would be the day's last move, whatever else would stand in the way.
    ("wait;".repeat(35), "tell hippo lion", "There is no time left to go to Hippo for that."),
    ("wait;".repeat(35), "hide parrot", "There is no time left to go to Parrot for that."),
    (
      "wait;".repeat(33) + "lead parrot;",
      "hide hippo",
      "There is no time left to go to Hippo for that.",
    ),
    // She would have flown home.
    ("{errand}", "tell parrot lion", "Parrot would be gone by the time Hare got there."),
    ("day 3; stage furrows;", "lead parrot", "Parrot would be gone by the time Hare got there."),
    // Another would be watching, or would have the only cover.
    ("lead parrot;", "hide hippo", "Hippo can't slip out of sight while Parrot is watching."),
    ("lead parrot;", "hide elephant", "Elephant can't slip out of sight while Parrot is watching."),
    ("hide parrot;", "hide elephant", "There is only cover for one, and Parrot has it."),
    ("hide hippo;", "hide elephant", "There is only cover for one, and Hippo has it."),
    // Hippo is busy with the rope, or is cowering nowhere near its end.
    ("{hippo_holds} field;", "lead hippo", "Hippo isn't going anywhere just now."),
    ("{hippo_holds} field;", "challenge hippo", "Hippo is doing that already."),
    ("{hippo_bolts}", "lead hippo", "Hippo isn't going anywhere just now."),
    (
      "{hippo_bolts}",
      "challenge hippo",
      "The rope runs from the forest to the river, so Hippo has to be challenged at the river.",
    ),
    // It makes no difference where the animal is.
    ("{good_day}", "challenge hippo", "The stump is out, and the rope has done its work."),
    ("sunset;", "tell hippo lion", "The day is over."),
  )

  expect reply(earlier + line) == answer
  expect played(earlier + line) == played(earlier)
}

test "the day's last two moves are enough, and the sunset follows" {
  late = "wait;".repeat(34)
  expect reply(late + "tell hippo lion").contains("MORAL")
  expect played(late + "tell hippo lion").world == played(late + "river; tell hippo lion").world
  expect played(late + "tell hippo lion; undo") == played(late)
}

type Outcome = at_hand | walked | stayed_put

// Checks a line for an animal against the long way, which is to type "go" first.
fn compare_with_two_lines(game: Game, animal: Animal, line: Str) -> Outcome {
  var short = copy game, long = copy game
  answer = short.respond(line)
  if game.world.cast.position(animal).place == game.world.hare_at {
    var world = copy game.world
    if commands.parse(line) is :move(move) and world.obstacle(move) is none { world.play(move) }
    expect short.world == world
    return :at_hand
  }

  walk = long.respond("go {animal.name}")
  arrival = long.world.turn
  has_left = long.world.cast.position(animal).place != long.world.hare_at
  rest = long.respond(line)

  // If the animal has left, the second line would be a walk of its own. Hare gives no chase.
  if has_left or long.world.turn == arrival {
    expect short == game

    // The reason is what the walk would have shown, unless it makes no difference where Hare is.
    reason: List<Text> = if game.world.is_over() {
      ["The day is over."]
    } else if line.starts_with("challenge") and game.world.work.is_stump_out {
      ["The stump is out, and the rope has done its work."]
    } else if arrival == turns_in_a_day {
      ["There is no time left to go to {animal.title} for that."]
    } else if has_left {
      ["{animal.title} would be gone by the time Hare got there."]
    } else {
      rest
    }

    expect answer == reason and answer.size == 1
    return :stayed_put
  }

  expect answer == walk[..walk.size - 1] + rest
  expect short.world == long.world and short.world.turn == game.world.turn + 2
  asked = "tale; why; mind {animal.name}; hint"
  expect type_in(edit short, asked) == type_in(edit long, asked)
  expect type_in(edit short, "undo").starts_with(taken_back)
  expect short == game
  :walked
}

// Tries each of the five commands on each animal, some way into a drawn day.
fn compare_all(seed: u32, day: Day, undone: Turn) -> List<Outcome> {
  drawn = if seed % 3 == 0 { day_of_calls(seed, day) } else { random_day(seed, day) }
  game = wound_back(drawn, undone)
  var outcomes = List<Outcome>()
  for animal in Animal.all {
    name = animal.name
    var lines: List<Text> = [
      "tell {name} hippo thinks lion",
      "whisper {name} melons",
      "lead {name}",
      "hide {name}",
    ]
    if animal is not :parrot { lines.push("challenge {name}") }
    for line in lines { outcomes.push(compare_with_two_lines(game, animal, line)) }
  }

  outcomes
}

test "at any point in a day, one line does what two would have, or else only says why not" (
  seed: u32,
  undone: Turn,
) {
  set_time_limit(120s)
  _ = compare_all(seed, each(Day.all), undone)
}

test "those comparisons often meet each outcome" {
  set_time_limit(120s)
  day = each(Day.all)
  outcomes = List.filled_by(20, at => compare_all(u32(at), day, at + 1)).join([])
  for outcome in Outcome.all { expect outcomes.count(met => met == outcome) >= 20 }
}
