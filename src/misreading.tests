// Asides and questions, which are refused because they might be misread.
import ./game { Game }
import ./playing { played, reply }
import ./reading { topics }

const not_followed = "The storyteller doesn't follow. Type \"help\" for what Hare can do."

test "words with a pause in them, or put as a question, aren't understood" {
  line = each(
    "tell hippo there is a lion, isn't there?",
    "tell hippo you are weak, not me",
    "whisper hippo the lion is gone! gone!",
    "tell hippo did you know there is a lion",
    "tell hippo did you know there is a lion?",
    "tell hippo you know, there is a lion",
    "tell hippo there is a lion?",
    "does hippo think the lion is gone, not on the prowl",
  )

  expect reply(line) == topics
  expect played(line) == Game.new()
}

test "a question about a command doesn't carry it out" {
  line = each("is there a restart?", "is there an exit", "undo?", "wait?", "day 2?")
  expect reply("river; {line}") == not_followed
  expect played("river; {line}") == played("river")
}

test "punctuation around the words is fine, and so is a question that only asks" {
  told = `tell hippo, "There is a lion!";`
  expect played(told) == played("tell hippo lion")
  expect reply(told + "does hippo think there is a lion?")
    == "Yes. Hippo thinks a lion is on the prowl (she heard it from Hare)."
  expect reply(told + "hint?") == reply(told + "hint")
}
