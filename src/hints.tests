// Does as the hints say, and checks their words.
import ./calendar { Day }
import ./days { at_each_point, random_day }
import ./game { Game }
import ./narrator
import ./plans { elephant_holds, good_day, hippo_bolts, hippo_holds, short_good_day }
import ./playing { answer_to, believes, expect_answers, played, reply, type_in }
import ./savanna { Giant, Place }

// A move that can't be made costs nothing, so these only send away those who are there.
const alone = "dismiss elephant; dismiss hippo; dismiss parrot;"

// Where a hint lets a giant or Parrot overhear, the player may take either way.
type Listener = giant | parrot

fn slight(giant: Giant, listener: Listener) -> Text {
  (him, rival) = (giant.name, giant.rival().name)
  match listener {
    :giant => "{alone} go {him}; hide {him}; go {rival}; tell {rival} {him} is weak"
    :parrot => "{alone} go parrot; lead parrot; go {rival}; tell {rival} {him} is weak; {alone}"
  }
}

fn showing_rinds(hint: Str) -> Text {
  giant: Giant = if hint.starts_with("Elephant") { :elephant } else { :hippo }
  (him, rival) = (giant.name, giant.rival().name)
  place = Place.all.first_where(place => hint.contains("rinds {place.at}")) else :field
  var moves: Text = alone
  if hint.lower_ascii().contains("stage") { moves.add("{place.name}; stage rinds;") }
  if hint.contains("furrows") { moves.add("stage furrows;") }
  moves + "go {him}; hide {him}; go {rival}; lead {rival}; {place.name}; dismiss {rival}"
}

fn challenge(giant: Giant) -> Text {
  others = "dismiss {giant.rival().name}; dismiss parrot;"
  "{others} {giant.animal.home.name}; challenge {giant.name}"
}

// What a player would type on reading a hint that has these words. The first row that fits counts.
fn readings(listener: Listener) -> List<(Text, Text)> {
  [
    ("Elephant will stay in the thorns", "field; tell elephant the lion is gone"),
    ("Hippo will stay in the thorns", "field; tell hippo the lion is gone"),
    ("Tell her that there is a lion", "{alone} go hippo; {hippo_bolts}"),
    ("Tell her that the lion is gone", "go hippo; tell hippo the lion is gone"),
    ("overhear you telling Elephant that Hippo is weak", slight(:hippo, listener)),
    ("Tell him that there are melons", "go elephant; whisper elephant melons"),
    ("Tell him that the lion is gone", "go elephant; tell elephant the lion is gone"),
    (
      "Tell her that Elephant thinks she thinks the lion is gone",
      "{alone} go hippo; tell hippo elephant thinks she thinks the lion is gone",
    ),
    ("Tell him that there are no melons", "go elephant; whisper elephant there are no melons"),
    (
      "while he listens, tell her that Elephant thinks there are no melons",
      "{alone} go elephant; hide elephant; go hippo; tell hippo elephant thinks there are no melons",
    ),
    ("Part them, and wait", "{alone} wait"),
    ("Hide her first", "go parrot; hide parrot"),
    ("overhear you telling Hippo that Elephant is weak", slight(:elephant, listener)),
    (
      "Tell her that Elephant thinks she is weak",
      "{alone} go hippo; tell hippo elephant thinks she is weak",
    ),
    ("Challenge Elephant in the forest", challenge(:elephant)),
    ("Challenge Hippo at the river", challenge(:hippo)),
    ("Go to the field, see that the rope is tied, and pull", "field; tie; pull"),
    ("whether they think Parrot has heard", "{alone} go parrot; hide parrot"),
    ("if she hears nothing", "waterhole"),
    ("Wait for sunset", "sunset"),
  ]
}

// Returns what to type, or none if the hint is to undo.
fn read_hint(edit game: Game, listener: Listener) -> Text? {
  hint = type_in(edit game, "hint")
  if hint.contains("\"undo\"") { return none }
  if hint.contains("must see things") { return showing_rinds(hint) }
  rows = readings(listener)
  (_, moves) =
    rows.first_where(((words, _)) => hint.contains(words)) else panic("no row fits a hint")
  moves
}

// The player waits a turn for an animal that Hare can't walk over to, or for one that has dropped
// in to go.
fn carry_out(edit game: Game, moves: Str) {
  for line in moves.split(';') {
    answer = type_in(edit game, line)
    if answer.contains("would be gone") or answer.ends_with("is watching.") {
      _ = type_in(edit game, "wait; {line}")
    }
  }
}

test "on day 1, a player who does just as the hints say reaches the best ending" {
  steps = [
    ("Hippo is the easier", "river; {hippo_bolts}"),
    ("Hippo will stay in the thorns", "field; tell hippo the lion is gone"),
    ("Elephant must see", "stage rinds; forest; hide elephant; river; lead hippo; field"),
    ("Elephant must see", "dismiss hippo; wait"),
    ("Elephant needs his pride", "waterhole; lead parrot; river; tell hippo elephant is weak"),
    ("Elephant needs his pride", "dismiss parrot"),
    ("Challenge Elephant", "forest; challenge elephant"),
    ("Hippo needs her pride", "river; tell hippo elephant thinks she is weak"),
    ("Challenge Hippo", "challenge hippo"),
    ("Both ends are held", "field; tie; pull"),
    ("The work is done", "waterhole; hide parrot"),
    ("The stage is set", "sunset"),
  ]

  var game = played("")
  for (hinted, moves) in steps {
    expect type_in(edit game, "hint").starts_with(hinted)
    _ = type_in(edit game, moves)
  }

  expect game.world.ending() == :legend
}

test "no hint sends an eavesdropper to Hippo while she holds the rope" {
  cleared = "stage rinds; forest; hide elephant; river; lead hippo; field; dismiss hippo; river;"
    + "tell hippo elephant thinks you are weak; tell hippo elephant thinks there are melons; wait;"
  expect reply(cleared + "challenge hippo; hint")
    == "Elephant needs his pride stung, but whoever comes near Hippo now will see the rope. "
      + "You may have to \"undo\" her challenge."
  expect reply(cleared + each("hint", "challenge hippo; undo; hint"))
    .starts_with("Elephant needs his pride stung. Have him, or Parrot, overhear you")
}

expect reply(good_day + "hint").starts_with("The work is done")
expect reply("forest; stage tracks; hint").contains("while he thinks Hare is a liar")

test "no hint on day 1 is to talk to a giant that thinks Hare a liar" {
  expect reply(hippo_bolts + "field; stage tracks; hint")
    == "Hippo won't listen while she thinks Hare is a liar. You may have to \"undo\" a few moves."
}

test "on any day, the hint is that a giant won't listen just when that is what holds Hare up" (
  seed: u32,
) {
  set_time_limit(120s)
  at_each_point(random_day(seed, each(Day.all)), game => {
    if game.world.is_over() or game.world.work.is_all_done() { return }
    advised = answer_to(game, "hint")
    for giant in Giant.all {
      animal = giant.animal
      is_needed = not game.world.work.is_cleared_by(giant)
        or game.world.cast.position(animal).stance is :cowering
      is_deaf = is_needed and believes(game, animal, "hare is a liar")

      // Whatever is wrong with Elephant is mentioned first.
      is_put_off = giant is :hippo
        and ["Elephant won't", "Elephant will stay", "Parrot will tell Elephant"].any(
          words => advised.starts_with(words)
        )
      expect advised.starts_with("{animal.title} won't listen") == (is_deaf and not is_put_off)
    }
  })
}

test "on days 2 to 5, doing as the hints say reaches the best ending, with time to spare" {
  (day, listener) = (each(Day.all[1..]), each(Listener.all))
  var game = Game.new(day)
  for _ in 0..36 {
    moves = read_hint(edit game, listener) else break
    if moves == "sunset" { expect game.world.turn <= 32 }
    carry_out(edit game, moves)
  }

  expect game.world.is_over() and game.world.ending() == :legend
}

// Whether the day's difference has spoiled what the player did between `before` and `after`.
fn is_defeated(before: Game, after: Game) -> Bool {
  told = narrator.narrate(after.world.chronicle[before.world.chronicle.size..]).join(" ")
  match before.world.day {
    :knot => not after.world.work.is_stump_out
      and Giant.all.any(giant => { playing.believes(after, giant.animal, "the rope is tied") })
    :bird => {
      // She sees a sign faked, or carries word of the knot before the stump is out.
      told.contains("Parrot saw him do it")
        or (told.contains("The rope is tied to the stump!") and not after.world.work.is_stump_out)
    }
    :wary_hippo => told.contains("would not take a hare's word") or told.contains("saw the rope")
    :tug_of_war | :open_secret => false
  }
}

test "at any point in a day, the hint's step isn't one that the day's difference defeats" (
  seed: u32,
  listener: Listener,
) {
  set_time_limit(120s)
  at_each_point(random_day(seed, each(Day.all[1..])), game => {
    var trial = copy game
    moves = read_hint(edit trial, listener) else return
    carry_out(edit trial, moves)
    expect not is_defeated(game, trial)

    // On day 4 the usual steps would simply change nothing. The evening's hints name no step, and
    // the way by Parrot is closed on any day once Hare has slandered her.
    if listener is :giant and not game.world.work.is_all_done() {
      expect type_in(edit trial, "hint") != answer_to(game, "hint")
    }
  })
}

test "on day 2 the stump comes first" {
  expect reply("day 2; hint").starts_with("Elephant needs his pride stung.")
  expect reply("day 2; hint")
    .ends_with("keep all three animals out of the field until the stump is out.")
  expect reply("day 2; river; {hippo_bolts} hint")
    == "Hippo won't pull while she thinks the rope is tied to the stump. You may have to \"undo\" a few moves."
  expect reply("day 2; waterhole; lead parrot; field; hint")
    .starts_with("Parrot will tell Elephant that the rope is tied to the stump as soon as she can")
}

test "on day 3 Parrot is hidden before the rope is tied" {
  held = "day 3;" + elephant_holds + hippo_holds
  expect reply(held + "hint").starts_with("Both ends are held, but Parrot would see the knot")
  expect reply(held + "field; hide parrot;" + each("hint", "tie; hint"))
    == "Both ends are held. Go to the field, see that the rope is tied, and pull."
}

test "on day 4 the hints explain the thought about a thought about a thought" {
  hippo_done = "river; tell hippo elephant thinks she thinks no lion; field; tell hippo no lion;"
  (earlier, thought) = each(
    ("", "she thinks Elephant thinks she thinks there is a lion"),
    (hippo_done[..], "he thinks Hippo thinks he thinks there are melons"),
  )

  hint = reply("day 4; {earlier} hint")
  expect hint.contains(thought) and hint.contains("thought about a thought about a thought")
}

test "no hint is to talk a giant out of the thorns once it thinks Hare a liar" {
  expect reply(
    "day 4; river; tell hippo elephant thinks she thinks no lion; field; stage furrows; hint"
  ) == "Hippo won't listen while she thinks Hare is a liar. You may have to \"undo\" a few moves."
}

test "on day 5 both giants are stung before either is challenged" {
  cleared = "day 5; stage rinds; river; hide hippo; forest; lead elephant; field; dismiss elephant;"
    + "forest; hide elephant; river; tell hippo elephant is weak; lead hippo; field; dismiss hippo; wait;"
  expect reply(cleared + "hint").ends_with(
    "Before you challenge anyone, have her, or Parrot, overhear you telling Elephant that Hippo is weak."
  )
  expect reply(cleared + "forest; challenge elephant; hint").ends_with("\"undo\" his challenge.")
}

test "on day 5 a player who asks again halfway through the staging is still told of the furrows" {
  expect reply("day 5; stage rinds; hint").contains("Stage furrows here too")
  staged = "day 5; stage rinds;" + each("stage furrows;", "river; hide hippo; field;")
  expect reply(staged + "hint").starts_with("Hippo must see things for herself. So hide her")
}

test "Parrot's news is no setback on day 1, and days 2 and 5 open in their own ways" {
  expect_answers([
    (
      "tie; lead parrot; field; hint",
      "Hippo is the easier. Tell her that there is a lion, and then tell her what Elephant "
        + "thinks about that. \"study hippo\" shows how far you have got.",
    ),
    (
      "day 2; hint",
      "Elephant needs his pride stung. Have him, or Parrot, overhear you telling Hippo that "
        + "Elephant is weak. A giant that hears of the knot won't pull, so keep all three animals "
        + "out of the field until the stump is out.",
    ),
    (
      "lead parrot; field; hint",
      "Parrot will tell Elephant that the rope is tied to the stump as soon as she can, and "
        + "then he won't pull. You may have to \"undo\" a few moves.",
    ),
    (
      "day 5; hint",
      "Hippo must see things for herself. Stage rinds where nobody is looking, and furrows "
        + "beside them, to sting her pride as well. Then hide her, lead Elephant to the rinds while "
        + "she watches, and dismiss him.",
    ),
    (
      "stage rinds; hint",
      "Hippo must see things for herself. Stage furrows here too, to sting her pride as well. "
        + "Then hide her, lead Elephant to the rinds in the field while she watches, and dismiss "
        + "him.",
    ),
    (
      "stage furrows; hint",
      "Hippo must see things for herself. So hide her, lead Elephant to the rinds in the field "
        + "while she watches, and dismiss him.",
    ),
  ])
}

test "day 3's hints, word for word" {
  expect_answers([
    (
      "day 3; {hippo_bolts} tell hippo the lion is gone; hint",
      "Elephant must see things for himself. Parrot would catch you at it in the field, so "
        + "leave her there, and stage rinds at the waterhole. Then hide him, lead Hippo to the "
        + "rinds while he watches, and dismiss her.",
    ),
    (
      "hide elephant; tell hippo elephant is weak; forest; dismiss elephant;"
        + "challenge elephant; hint",
      "Hippo needs her pride stung. Tell her that Elephant thinks she is weak, and mind that he "
        + "doesn't hear you.",
    ),
    (
      "tell hippo elephant thinks you are weak; challenge hippo; hint",
      "Both ends are held, but Parrot would see the knot and fly off to tell. Hide her first, "
        + "so that she stays with you.",
    ),
    (
      "hide parrot; hint",
      "Both ends are held. Go to the field, see that the rope is tied, and pull.",
    ),
  ])
}

test "day 4's hints, word for word" {
  expect_answers([
    (
      "day 4; hint",
      "Hippo won't run while she thinks Elephant thinks she thinks there is a lion, for he "
        + "would know why she ran. That is a thought about a thought about a thought, and it can be "
        + "changed without changing what she thinks of the lion. Tell her that Elephant thinks she "
        + "thinks the lion is gone, and mind that he isn't by.",
    ),
    (
      "tell hippo elephant thinks she thinks the lion is gone; hint",
      "Hippo will stay in the thorns until somebody tells her that the lion is gone.",
    ),
    (
      "tell hippo the lion is gone; hint",
      "Elephant won't dig while he thinks Hippo thinks he thinks there are melons, for she "
        + "would know whom to blame. To change that thought about a thought about a thought, he "
        + "must overhear her being told that he thinks there are none. He would know that for a "
        + "lie, so first make it true. Tell him that there are no melons, out of her hearing.",
    ),
    (
      "tell elephant there are no melons; hint",
      "Elephant won't dig while he thinks Hippo thinks he thinks there are melons, for she "
        + "would know whom to blame. To change that thought about a thought about a thought, he "
        + "must overhear her being told that he thinks there are none. Hide him, and while he "
        + "listens, tell her that Elephant thinks there are no melons.",
    ),
  ])
}

test "the evening's hints go by where Parrot is" {
  expect_answers([
    (
      short_good_day + "hint",
      "The work is done, but at sunset the giants will compare notes. What they do next depends "
        + "on whether they think Parrot has heard, which is not the same as whether she has.",
    ),
    ("sunset; hint", `Type "undo" to take back the last move, or "again" for a new day.`),
    ("undo; hide parrot; hint", "The stage is set. Wait for sunset."),
    ("field; hint", "Parrot is out of the way. But if she hears nothing, who will tell the tale?"),
  ])
}
