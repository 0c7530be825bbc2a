// Helpers for tests that play the game as a player would.
import ./game { Game }
import ./mind { Mind }
import ./reading
import ./savanna { Animal }
import ./statements { Statement }

// Types each of the lines, which are separated by semicolons, and returns all that was printed.
pub fn type_in(edit game: Game, lines: Str) -> Text {
  var printed = List<Text>()
  for line in lines.split(';') { printed.append(game.respond(line)) }
  printed.join("\n")
}

// What would be printed for the lines, leaving the game as it is.
pub fn answer_to(take game: Game, lines: Str) -> Text { type_in(edit game, lines) }

pub fn played(lines: Str) -> Game {
  var game = Game.new(:tug_of_war)
  _ = type_in(edit game, lines)
  game
}

// What's printed for the last of the lines.
pub fn reply(lines: Str) -> Text {
  (earlier, some(last)) = lines.cut_last(';') else return reply(";{lines}")
  answer_to(played(earlier), last)
}

// Plays one game. Each step has some lines to type, and the answer to the last of them.
pub fn expect_answers(steps: [(Text, Text)]) {
  var typed = ""
  for (lines, answer) in steps {
    typed.add(";{lines}")
    expect reply(typed) == answer
  }
}

// The statement that Hare would make by saying these words to the listener.
pub fn meaning(words: Str, listener: Animal) -> Statement {
  lower = words.lower_ascii()
  reading.statement(reading.key_words(reading.words(lower)), listener)
}

pub fn mind_believes(mind: Mind, words: Str) -> Bool { mind.believes(meaning(words, mind.owner())) }

pub fn believes(game: Game, animal: Animal, words: Str) -> Bool {
  mind_believes(game.world.cast.mind(animal), words)
}
