// Helpers for tests that play the game as a player would.
import ./calendar { Day }
import ./cast { Cast }
import ./game { Game }
import ./mind { Mind }
import ./reading
import ./savanna { Animal }

// Types each of the lines, which are separated by semicolons, and returns all that was printed.
pub fn type_in(edit game: Game, lines: Str) -> Text {
  var printed = List<Text>()
  for line in lines.split(';') { printed.append(game.respond(line)) }
  printed.join("\n")
}

// What would be printed for the lines, leaving the game as it is.
pub fn answer_to(take game: Game, lines: Str) -> Text { type_in(edit game, lines) }

pub fn played(lines: Str) -> Game {
  var game = Game.new()
  _ = type_in(edit game, lines)
  game
}

// What's printed for the last of the lines.
pub fn reply(lines: Str) -> Text {
  (earlier, some(last)) = lines.cut_last(';') else return reply(";{lines}")
  answer_to(played(earlier), last)
}

pub fn believes(game: Game, animal: Animal, words: Str) -> Bool {
  game.world.cast.mind(animal).believes(reading.statement(reading.key_words(words), animal))
}

pub fn minds_at_dawn(day: Day) -> List<Mind> {
  cast = Cast.new(day)
  Animal.all.map(animal => cast.mind(animal))
}
