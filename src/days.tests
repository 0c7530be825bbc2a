// Draws whole days for other tests to check. Pure chance seldom gets a giant to move, so each day
// strays from a plan that works.
import random
import ./calendar { Day }
import ./chronicle { Beat, Ending }
import ./commands
import ./deeds { Action, Remark }
import ./game { Game }
import ./plans { elephant_holds, good_day, good_plan, hippo_bolts, hippo_holds, wary_hippo_holds }
import ./playing { played }
import ./savanna { Animal, Giant, Sign }

const tug_of_war = "challenge hippo; forest; challenge elephant; field; tie; pull;"

// Each of these gets all the work done, in a way of its own.
const usual_plans: List<Text> = [
  // Melons.
  good_day,
  // The lion, with Parrot to carry the slight.
  "stage tracks; forest; hide elephant; river; tell hippo lion; field; tell elephant no lion;"
    + "river; tell hippo elephant thinks lion; field; tell hippo no lion; waterhole; lead parrot;"
    + "river; tell hippo elephant is weak; dismiss parrot;"
    + "tell hippo elephant thinks you are weak;{tug_of_war}",
  // The furrows, which each giant secretly sees the other read.
  "stage rinds; stage furrows; river; hide hippo; forest; lead elephant; field; dismiss elephant;"
    + "forest; hide elephant; river; lead hippo; field; dismiss hippo; river;{tug_of_war}",
  // Parrot carries news of the melons and the furrows.
  "stage rinds; stage furrows; waterhole; lead parrot; river; lead hippo; field; dismiss hippo;"
    + "dismiss parrot; forest; tell elephant melons; river; {hippo_bolts}"
    + "field; tell hippo no lion; river;"
    + "tell hippo elephant thinks you are weak;{tug_of_war}",
  // Parrot carries news of the lion.
  "stage tracks; forest; lead elephant; field; dismiss elephant; waterhole; lead parrot; river;"
    + "tell hippo elephant is weak; tell hippo lion; whisper hippo elephant thinks lion; field;"
    + "whisper hippo no lion; dismiss parrot; wait; tell elephant no lion; river;"
    + "tell hippo elephant thinks you are weak;{tug_of_war}",
  // The stump comes first, and then both giants are left in the thorns.
  "stage tracks; river; hide hippo; forest; tell elephant hippo is weak; dismiss hippo;"
    + "hide elephant; river; tell hippo elephant is weak; dismiss elephant;{tug_of_war}"
    + "forest; hide elephant; river; tell hippo lion; field; river;"
    + "tell hippo elephant thinks lion;",
]

// The other days spoil most of those, so they usually get a plan of their own.
fn pick_plan(edit rng: random.Rng, day: Day) -> Text {
  usual = pick(edit rng, usual_plans)
  if day is :tug_of_war { return usual }
  own: Text = good_plan(day)
  pick(edit rng, [usual, own, own, own])
}

// Once the work is done, the ending turns on who trusts whom, and on where Parrot is.
const slanders: List<Text> = [
  "",
  "",
  "",
  "forest; tell elephant hippo is a liar;",
  "river; tell hippo elephant is a liar;",
  "forest; tell elephant hippo is a liar; river; tell hippo elephant is a liar;",
  "forest; tell elephant hippo is a liar; river; tell hippo elephant is a liar;",
]

const parrot_plans: List<Text> = ["", "waterhole; hide parrot;", "waterhole; lead parrot; field;"]

const talk_of: List<Text> = [
  "melons",
  "no melons",
  "lion",
  "no lion",
  "elephant is weak",
  "hippo is weak",
  "hippo is strong",
  "elephant is a liar",
  "hippo is a liar",
  "parrot is a liar",
  "hare is not a liar",
  "you are not a liar",
  "the rope is tied",
  "hare is not on the rope",
  "hippo took the rope",
  "you did not take the rope",
  "elephant ate the melons",
  "elephant took the rope",
  "hippo did not eat the melons",
  "hare is a liar",
]

fn pick(edit rng: random.Rng, choices: [Text]) -> Text { choices[rng.below(choices.size)] }

fn pick_animal(edit rng: random.Rng) -> Text { pick(edit rng, ["elephant", "hippo", "parrot"]) }

// A line to type, which the game may well refuse.
pub fn mischief(edit rng: random.Rng) -> Text {
  animal = pick_animal(edit rng)
  match rng.below(10) {
    0 | 1 => "go " + pick(edit rng, ["field", "forest", "river", "waterhole"])
    2 | 3 | 4 => "{pick(edit rng, ["lead", "hide", "dismiss", "challenge"])} {animal}"
    5 => pick(edit rng, ["stage tracks", "stage rinds", "stage furrows", "tie", "pull", "wait"])
    else => {
      var line = "{pick(edit rng, ["tell", "tell", "whisper"])} {animal} "
      for _ in 0..rng.below(3) { line.add("{pick_animal(edit rng)} thinks ") }
      line + pick(edit rng, talk_of)
    }
  }
}

// Skips a line for an animal that is somewhere else. If Hare walked over, he would be off his plan
// so often that few days got far, and `undo` would no longer step through every turn of a drawn
// day.
fn try_here(edit game: Game, line: Str) {
  command = commands.parse(line) catch _ { return }
  if command is :move(move) and game.world.obstacle(move) is some(:not_here(_)) { return }
  _ = game.respond(line)
}

// The player doesn't care what the mischief does to the plan.
fn reckless_day(edit rng: random.Rng, day: Day, plan: Str) -> Game {
  var game = Game.new(day)
  percent_mischief = [10, 30, 60, 95][rng.below(4)]
  for line in plan.split(';') {
    while rng.below(100) < percent_mischief { try_here(edit game, mischief(edit rng)) }
    try_here(edit game, line)
  }

  game
}

// The player undoes any mischief that would leave the work unfinished.
fn careful_day(edit rng: random.Rng, day: Day, plan: Str) -> Game {
  var game = Game.new(day)
  lines = plan.split(';').list()
  for at, line in lines {
    if rng.below(3) == 0 {
      turn = game.world.turn
      try_here(edit game, mischief(edit rng))
      if game.world.turn > turn and not gets_done(game, lines[at..]) { _ = game.respond("undo") }
    }

    try_here(edit game, line)
  }

  game
}

fn gets_done(take game: Game, lines: [Str]) -> Bool {
  for line in lines {
    if game.world.work.is_all_done() { break }
    try_here(edit game, line)
  }

  game.world.work.is_all_done()
}

// A whole day, to its ending. The same seed gives the same day.
pub fn random_day(seed: u32, day: Day) -> Game {
  var rng = random.new(seed)
  plan = pick_plan(edit rng, day) + pick(edit rng, slanders) + pick(edit rng, parrot_plans)
  var game = if rng.below(2) == 0 {
    reckless_day(edit rng, day, plan)
  } else {
    careful_day(edit rng, day, plan)
  }

  _ = game.respond("sunset")
  game
}

// The plans keep everyone away from a giant that holds the rope, so these days bring it callers.
pub fn day_of_calls(seed: u32, day: Day) -> Game {
  var rng = random.new(seed)
  she_holds = if day is :wary_hippo { wary_hippo_holds } else { hippo_holds }
  var plan = pick(edit rng, [she_holds, elephant_holds, elephant_holds + she_holds])
  for _ in 0..4 {
    caller = pick_animal(edit rng)
    plan.add("go {caller}; {pick(edit rng, ["lead", "hide"])} {caller};")
    plan.add(pick(edit rng, ["river;", "forest;", "river; tell hippo lion; dismiss {caller};"]))
  }

  var game = reckless_day(edit rng, day, plan)
  _ = game.respond("sunset")
  game
}

// The game as it stood that many moves ago, or at dawn if there weren't so many.
pub fn wound_back(take game: Game, moves: Size) -> Game {
  for _ in 0..moves { _ = game.respond("undo") }
  game
}

// Checks the game as it stands, and then as it stood before each move, back to dawn.
pub fn at_each_point(take game: Game, check: fn(Game)) {
  check(game)
  while game.world.turn > 0 {
    game = wound_back(game, 1)
    check(game)
  }
}

test "each plan gets the work done" {
  expect played(usual_plans[each(0..usual_plans.size)]).world.work.is_all_done()
}

fn has_deed(beats: [Beat], action: Action) -> Bool {
  beats.any(beat => beat is :did(deed, ..) and deed.urge.action == action)
}

// Whether the giant itself was fooled by the sign.
fn has_read(beats: [Beat], giant: Giant, sign: Sign) -> Bool {
  beats.any(beat => {
    beat is :witnessed(_, reactions) and reactions.any(reaction => {
      reaction.animal == giant.animal and reaction.news.any(notion => {
        notion.statement.thinkers.is_empty() and notion.source == :sign(sign)
      })
    })
  })
}

// The other tests only find what the days reach, so a change that dulls them should be noticed.
test "the drawn days often reach each ending, each way to move a giant and each kind of remark" {
  set_time_limit(120s)
  worlds = List.filled_by(200, seed => random_day(u32(seed), :tug_of_war).world)
  days = worlds.map(world => world.chronicle[..])
  for ending in Ending.all { expect worlds.count(world => world.ending() == ending) >= 15 }
  for giant in Giant.all {
    for action in [Action.raid(giant), :bolt(giant), :heave(giant), :fly_to(giant)] {
      expect days.count(day => has_deed(day, action)) >= 15
    }

    for sign in Sign.all { expect days.count(day => has_read(day, giant, sign)) >= 15 }
  }

  for kind in Remark.all {
    expect days.count(day => {
      day.any(
        beat => beat is :did(deed, ..) and deed.urge.action is :say(said, _, _) and said == kind
      )
    }) >= 5
  }
}

test "the draws for each of the other days reach all five endings" {
  set_time_limit(120s)
  day = each(Day.all[1..])
  endings = List.filled_by(100, seed => random_day(u32(seed), day).world.ending())
  expect Ending.all.filter(ending => not endings.has(ending)) == []
}

test "the days of calls often show the rope to each animal, openly and in hiding" {
  set_time_limit(120s)
  var sightings = List<(Animal, Bool)>()
  for seed in 0..200 {
    for beat in day_of_calls(u32(seed), :tug_of_war).world.chronicle {
      :witnessed(:rope_found(giant), reactions) = beat else continue
      for reaction in reactions.filter(reaction => reaction.animal != giant.animal) {
        sightings.push((reaction.animal, reaction.is_hidden))
      }
    }
  }

  for animal in Animal.all {
    for is_hidden in [false, true] {
      expect sightings.count(sighting => sighting == (animal, is_hidden)) >= 5
    }
  }
}
