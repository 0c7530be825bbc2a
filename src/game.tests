import ./calendar { Day }
import ./chronicle { Turn }
import ./days { at_each_point, random_day, wound_back }
import ./plans { good_day, hippo_bolts }
import ./playing { believes, played, reply }
import ./savanna { Animal }

test "Hare walks to an animal and tells it something" {
  expect reply("go to the river; Tell Hippo that Elephant thinks you are weak.") == """
    "Elephant thinks you are no stronger than a hare," Hare told Hippo. Hippo believed it.
    [6:40, at the river. 34 moves until sunset.]
    """

  game = played("river; whisper to hippo there is a lion")
  expect believes(game, :hippo, "lion") and not believes(game, :elephant, "lion")
}

test "going to an animal takes Hare to where it is, and costs nothing if he is there" {
  cowering = "go hippo; {hippo_bolts}"
  expect reply(cowering + "go to hippo") == """
    Hare hopped back to his field. Hippo was there.
    [7:20, in the field. 32 moves until sunset.]
    """

  expect reply(cowering + "go to hippo; go hippo") == "Hare is in the field already."
  leading = cowering + "go to hippo; go hippo; go parrot; lead parrot; go elephant;"
  expect reply(leading + "go parrot") == "Hare is in the forest already."
  expect played(leading + "go parrot").world.turn == 7
}

test "at any point in a day, going to an animal is just like going to the place where it is" (
  seed: u32,
) {
  set_time_limit(120s)
  at_each_point(random_day(seed, each(Day.all)), game => {
    for animal in Animal.all {
      var by_name = Game { world: game.world }, by_place = Game { world: game.world }
      place = game.world.cast.position(animal).place
      expect by_name.respond("go {animal.name}") == by_place.respond("go {place.name}")
      expect by_name == by_place
    }
  })
}

test "Parrot is a she too" {
  expect reply("waterhole; tell parrot lion; does parrot think she thinks there is a lion")
    .starts_with("Yes.")
  expect reply("waterhole; tell parrot she is a liar").starts_with("\"You are a liar,\"")
  expect reply("forest; tell elephant parrot thinks she is a liar")
    .starts_with("\"Parrot thinks Parrot is a liar,\"")
}

expect reply("go to her; tell her that she is strong").contains("Hippo knew that already.")

test "the narrator says why talk fell flat" {
  expect reply("forest; tell elephant lion").contains("when he saw some sign of it")
  expect reply("forest; tell elephant hippo thinks lion").contains("would not take a hare's word")
  expect reply("forest; tell elephant you think lion").contains("So Hare was a liar")
}

test "a mistake or a question costs no time and changes nothing" {
  line = each("", "dance", "go moon", "go field", "dismiss hippo", "tell", "look", "help")
  expect played(line).world == World.new(:tug_of_war)
}

test "a line that asks for two signs, or for none, stages nothing" {
  line = each("stage rinds and tracks", "stage no tracks", "stage elephant tracks")
  expect played(line).world == World.new(:tug_of_war)
}

test "no move is made of a line that has an unknown word in it, or that asks for two things" {
  line = each(
    "go river",
    "tell hippo elephant thinks lion",
    "whisper hippo melons",
    "lead hippo",
    "hide hippo",
    "dismiss hippo",
    "stage tracks",
    "stage melon rinds",
    "give hippo rope",
    "challenge hippo",
    "tie rope",
    "pull stump",
    "wait for sunset",
  )

  expect commands.parse(line) is :move(_)
  for stray in ["zebra", "furrows", "forest", "wait"] {
    for at, byte in "{line} ".bytes {
      if byte != ' ' { continue }
      expect commands.parse("{line[..at]} {stray}{line[at..]}") fails _
    }
  }
}

test "at any point in a day, each question and mistake is answered and changes nothing" (
  seed: u32,
  undone: Turn,
) {
  set_time_limit(120s)
  var game = wound_back(random_day(seed, each(Day.all)), undone)
  before = copy game
  asked = "look; hint; why; tale; topics; study elephant; study hippo; mind parrot; why hippo;"
    + "does elephant think hippo thinks lion; tell lion melons; challenge parrot; stage dance;"
    + "days; day; day 6; go {game.world.hare_at.name}"
  for line in asked.split(';') {
    expect not game.respond(line).is_empty()
    expect game == before
  }
}

test "the day has 36 moves" {
  expect not played("wait;".repeat(35)).world.is_over()
  expect played("wait;".repeat(36)).world.is_over()
  expect reply("wait;".repeat(36) + "wait").starts_with("The day is over.")
}

test "any line gets an answer" (line: Text) {
  var game = Game.new(:tug_of_war)
  expect game.respond(line).is_empty() == line.is_blank()
}

test "undo takes back one move, even the last of the day, and again takes back all" {
  expect played(good_day + "sunset; undo").world == played(good_day).world
  expect played("river; go river; look; undo").world == World.new(:tug_of_war)
  expect reply("undo") == "Nothing has happened yet."
  expect played(good_day + "again") == Game.new(:tug_of_war)
}

test "the tale is the fable as it finally went, without the player's questions" {
  tale = reply("waterhole; undo;" + good_day + "look; sunset; tale")
  expect tale.starts_with("WHAT ELEPHANT") and tale.contains("MORAL")
  expect tale.contains("the stump was pulled")
  expect not tale.contains("Hare strolled") and not tale.contains("moves until sunset")
}
