// Asides and questions, which are refused because they might be misread.
import ./commands
import ./english { Voice }
import ./game { Game }
import ./plans { elephant_holds }
import ./playing { expect_answers, played, reply }
import ./reading { Puzzled, topics }
import ./savanna { Animal, Speaker }
import ./statements { Fact, Statement }

const not_followed = "The storyteller doesn't follow. Type \"help\" for what Hare can do."
const no_such_day = "There are five days. Type \"days\" to see them."

const misplaced_not = "Say what Elephant, Hippo or Parrot does think, and put any \"not\" at the "
  + "end, as in \"Hippo thinks there are no melons\"."

test "words with a pause in them, or put as a question, aren't understood" {
  line = each(
    "tell hippo there is a lion, isn't there?",
    "tell hippo you are weak, not me",
    "whisper hippo the lion is gone! gone!",
    "tell hippo did you know there is a lion",
    "tell hippo did you know there is a lion?",
    "tell hippo you know, there is a lion",
    "tell hippo there is a lion?",
    "does hippo think the lion is gone, not on the prowl",
  )

  expect reply(line) == topics
  expect played(line) == Game.new(:tug_of_war)
}

test "a question about a command doesn't carry it out" {
  line = each("is there a restart?", "is there an exit", "undo?", "wait?", "day 2?")
  expect reply("river; {line}") == not_followed
  expect played("river; {line}") == played("river")
}

test "punctuation around the words is fine, and so is a question that only asks" {
  told = `tell hippo, "There is a lion!";`
  expect played(told) == played("tell hippo lion")
  expect reply(told + "does hippo think there is a lion?")
    == "Yes. Hippo thinks a lion is on the prowl (she heard it from Hare)."
  expect reply(told + "hint?") == reply(told + "hint")
}

type Pause = comma | period | exclamation | question | colon | semicolon

fn Pause.mark(self) -> Text { ",.!?:;"[Int(self)..Int(self) + 1] }

test "a pause is refused between any two words of a statement, and is fine around them" (
  thinkers: List<Animal>,
  fact: Fact,
  is_true: Bool,
  pause: Pause,
) {
  // Hare can't bring these three up.
  if fact is :something_afoot | :food_at_home | :sunset { return }
  var meant = Statement { fact, is_true }
  for thinker in thinkers { meant = meant.thought_by(thinker) }
  words = Voice { speaker: Speaker.hare, listener: Animal.hippo }.say(meant)
  command = each("tell hippo", "Whisper to the hippopotamus", "does she think")
  mark = pause.mark()
  for at, byte in words.bytes {
    if byte != ' ' { continue }
    for gap in ["{mark} ", " {mark}", "{mark}", "\"{mark}\t"] {
      expect commands.parse("{command} {words[..at]}{gap}{words[at + 1..]}") fails Puzzled {
        advice: topics,
      }
    }
  }

  if pause is :question and not command.starts_with("does") { return }
  for line in ["{mark}{command}{mark}{words}{mark}", "{command}{mark} \"{words}{mark}\" {mark}"] {
    expect commands.parse(line) == commands.parse("{command} {words}")
  }
}

// The ways to make a question of a line, or of Hare's words.
fn questions(words: Str) -> List<Text> {
  var asked: List<Text> = ["{words}?", "? {words}", "{words} ?!"]
  for opener in ["is", "are", "did", "Is there a", "... \"DID"] { asked.push("{opener} {words}") }
  asked
}

test "no question makes a move, undoes, restarts, starts a day or quits" {
  line = each(
    "go forest",
    "go hippo",
    "waterhole",
    "tell hippo lion",
    "whisper hippo lion",
    "lead hippo",
    "hide parrot",
    "dismiss parrot",
    "stage tracks",
    "challenge hippo",
    "tie",
    "pull",
    "wait",
    "sunset",
    "undo",
    "again",
    "restart",
    "day 2",
    "quit",
    "exit",
  )

  // From here, each of those lines would change the game.
  before = played(elephant_holds + "lead parrot; field")
  var game = copy before
  for question in questions(line) {
    expect game.respond(question).size == 1
    expect game == before
  }

  _ = game.respond(line)
  expect game != before
}

test "Hare asks no questions, whatever comes before his words" {
  command = each("tell hippo", "tell the hippo,", "WHISPER to her:")
  for question in questions(each("you weak", "lion", "you know there is a lion")) {
    expect commands.parse("{command} {question}") fails Puzzled { advice: topics }
  }
}

test "\"did\" and \"are\" make no question later in Hare's words" {
  expect commands.parse("tell hippo you did take the rope") is :move(_)
  expect commands.parse("tell hippo there are melons") is :move(_)
}

test "a command that changes nothing can be put as a question" {
  line = each(
    "look",
    "mind hippo",
    "does hippo think lion",
    "why",
    "why hippo",
    "study hippo",
    "hint",
    "tale",
    "days",
    "help",
    "topics",
  )

  for question in questions(line) { expect commands.parse(question) == commands.parse(line) }
}

test "a line that isn't understood is answered by what's wrong with it" {
  expect_answers([
    ("Go to the moon", "Hare can go to the field, the forest, the river or the waterhole."),
    ("tell lion hello", "Name an animal: Elephant, Hippo or Parrot."),
    ("challenge parrot", "Name a giant: Elephant or Hippo."),
    ("stage dance", "Hare can stage tracks, rinds or furrows."),
    ("tell hippo elephant doesn't think there is a lion", misplaced_not),
    ("day .5", no_such_day),
    ("is day 3", no_such_day),
    ("tell the hippo, did you take the rope", topics),
  ])
}

test "a wrong name is reported before an aside, and any other fault before a question" {
  expect_answers([
    ("tell lion you are weak, not me?", "Name an animal: Elephant, Hippo or Parrot."),
    ("tell hippo elephant doesn't think, lion", topics),
    ("does hippo think elephant doesn't think, lion", topics),
    ("tell hippo elephant doesn't think lion?", misplaced_not),
    ("day 6?", no_such_day),
  ])
}

test "ordinary English gets through" {
  expect_answers([
    (
      `Day 2.; Whisper to the hippopotamus: "I'm stronger than Elephant!"; mind hippo`,
      "Hippo thinks:\n  Elephant is no stronger than a hare (she heard it from Hare)",
    ),
    (
      "tell her you did not take the rope",
      "\"You did not take the rope,\" Hare told Hippo. Hippo knew that already.\n"
        + "[7:00, at the river. 33 moves until sunset.]",
    ),
    (
      "does the hippo think that he is weak?",
      "Yes. Hippo thinks Elephant is no stronger than a hare (she heard it from Hare).",
    ),
  ])
}
