// Helpers for tests that play the game as a player would.
import ./calendar { Day }
import ./cast { Cast }
import ./game { Game }
import ./mind { Mind }
import ./reading
import ./savanna { Animal }

// Types each of the lines, which are separated by semicolons, and returns all that was printed.
pub fn type_in(edit game: Game, lines: Str) -> Text {
  var printed = List<Text>()
  for line in lines.split(';') { printed.append(game.respond(line)) }
  printed.join("\n")
}

pub fn played(lines: Str) -> Game {
  var game = Game.new()
  _ = type_in(edit game, lines)
  game
}

// What's printed for the last of the lines.
pub fn reply(lines: Str) -> Text {
  (earlier, some(last)) = lines.cut_last(';') else return reply(";{lines}")
  var game = played(earlier)
  type_in(edit game, last)
}

pub fn believes(game: Game, animal: Animal, words: Str) -> Bool {
  game.world.cast.mind(animal).believes(reading.statement(reading.key_words(words), animal))
}

pub fn minds_at_dawn(day: Day) -> List<Mind> {
  cast = Cast.new(day)
  Animal.all.map(animal => cast.mind(animal))
}

// A day that gets all the work done, and leaves Hare at the stump with time to spare.
pub const good_day = "stage rinds; forest; hide elephant; river; tell hippo elephant is weak;"
  + "lead hippo; field; dismiss hippo; river; tell hippo elephant thinks you are weak;"
  + "tell hippo elephant thinks there are melons; wait; challenge hippo; forest;"
  + "challenge elephant; field; tie; pull;"

// The same for each of the other days.
pub const good_knot_day = "stage rinds; forest; hide elephant; river; tell hippo elephant is weak;"
  + "whisper hippo elephant thinks you are weak; forest; dismiss elephant; challenge elephant;"
  + "river; challenge hippo; field; pull; forest; hide elephant; river; lead hippo; field;"
  + "dismiss hippo; river; tell hippo elephant thinks there are melons;"

pub const good_bird_day = "waterhole; stage rinds; forest; hide elephant; river;"
  + "tell hippo elephant is weak; lead hippo; waterhole; dismiss hippo; river;"
  + "tell hippo elephant thinks you are weak; tell hippo elephant thinks there are melons; wait;"
  + "challenge hippo; forest; challenge elephant; field; hide parrot; tie; pull;"

pub const good_open_secret_day = "forest; tell elephant no melons; hide elephant; river;"
  + "tell hippo elephant is weak; tell hippo elephant thinks no melons; whisper elephant melons;"
  + "whisper elephant no lion; wait; tell hippo elephant thinks you think no lion; field;"
  + "tell hippo no lion; river; tell hippo elephant thinks you are weak; challenge hippo; forest;"
  + "challenge elephant; field; tie; pull;"

pub const good_wary_day = "stage tracks; forest; hide elephant; river; tell hippo elephant is weak;"
  + "tell hippo there is a lion; field; tell elephant the lion is gone; river; hide hippo; forest;"
  + "tell elephant hippo is weak; lead elephant; field; dismiss elephant;"
  + "tell hippo the lion is gone; river; challenge hippo; forest; challenge elephant; field; tie;"
  + "pull;"
