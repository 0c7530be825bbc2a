// Turns a typed line into a command.
import ./calendar { Day }
import ./chronicle { Move }
import ./reading { Puzzled, Word }
import ./savanna { Animal, Giant, Place, Sign }
import ./statements { Statement }

pub type Command =
  | move(Move)
  | go_to(Animal)  // Wherever it is now.
  | look
  | mind(Animal)
  | ask(Animal, Statement)  // Does the animal believe this?
  | why(Animal?)
  | study(Animal)
  | hint
  | tale
  | undo
  | again
  | days
  | start(Day)
  | help
  | topics
  | quit

fn Command.only_asks(self) -> Bool {
  self is :look
    | :mind(_)
    | :ask(_, _)
    | :why(_)
    | :study(_)
    | :hint
    | :tale
    | :days
    | :help
    | :topics
}

const not_followed = "The storyteller doesn't follow. Type \"help\" for what Hare can do."

pub const help = """
  Hare's moves, each of which takes twenty minutes:
    go PLACE              to the field, forest, river or waterhole
    tell ANIMAL WORDS     aloud, as in: tell hippo elephant thinks you are weak
    whisper ANIMAL WORDS  so that nobody else hears
    lead ANIMAL           have it walk with you, in plain sight
    hide ANIMAL           have it creep after you, to watch and listen in secret
    dismiss ANIMAL        let it go
    stage SIGN            leave tracks (of a lion), rinds (of melons) or furrows
                          (of a dragged giant) here, for whoever comes by
    challenge GIANT       to a tug-of-war, and offer it one end of the rope
    tie                   the middle of the rope to the stump
    pull                  from the stump, signal to whoever holds the rope
    wait                  let the animals get on with it
    sunset                wait out the rest of the day
  These take no time:
    look                  where everyone is
    study ANIMAL          whom it believes, and what it takes to move it
    mind ANIMAL           what it believes, and what it thinks others believe
    does ANIMAL think...  as in: does elephant think hippo thinks he is weak
    why [ANIMAL]          the beliefs behind the latest deeds, or all of one's
    topics                what can be said
    tale                  the whole fable so far
    undo, again           take back a move, or the whole day
    days, day NUMBER      list the five days, or start one
    hint, help, quit
  """

// Key words leave out what makes a line a question, so no question is acted on.
pub fn parse(line: Str) -> Command {
  lower_line = line.lower_ascii()
  words = reading.words(lower_line)
  is_question = line.has('?') or reading.opens_question(words)
  command = by_key_words(line, words, is_question)
  if is_question and not command.only_asks() { fail Puzzled { advice: not_followed } }
  command
}

fn by_key_words(line: Str, words: [Word], is_question: Bool) -> Command {
  keys = reading.key_words(words)
  match keys {
    [verb, name, ..] if verb is "tell" | "whisper" => {
      listener = animal(name)
      said = hares_words(reading.after(words, name), listener, is_question)
      :move(if verb == "tell" { :tell(listener, said) } else { :whisper(listener, said) })
    }
    ["go", name] if reading.animal(name) is some(sought) => :go_to(sought)
    ["go", name] => :move(:go(place(name)))
    [name] if Place.from_name(name) is some(named) => :move(:go(named))
    ["lead" | "bring", name] => :move(:lead(animal(name)))
    ["hide", name] => :move(:hide(animal(name)))
    ["dismiss", name] => :move(:dismiss(animal(name)))
    ["stage", ..] => :move(:stage(sign(keys[1..])))
    ["challenge", name] | ["give", "rope", name] | ["give", name, "rope"] =>
      :move(:challenge(giant(name)))
    ["tie"] | ["tie", "rope"] | ["tie", "rope", "stump"] => :move(:tie)
    ["pull"] | ["pull", "rope" | "stump"] => :move(:pull)
    ["wait"] => :move(:wait)
    ["sunset"] | ["wait", "for" | "until", "sunset"] => :move(:wait_for_sunset)
    ["look" | "l"] => :look
    ["mind", name] => :mind(animal(name))
    ["does", name, "thinks", ..] => {
      thinker = animal(name)
      refuse_asides(reading.after(words, "thinks"))
      :ask(thinker, reading.statement(keys[1..], thinker).inner())
    }
    ["why"] => :why(none)
    ["why", name] => :why(animal(name))
    ["study", name] => :study(animal(name))
    ["hint"] => :hint
    ["tale"] => :tale
    ["undo"] => :undo
    ["again" | "restart"] => :again
    ["days"] => :days
    ["day", ..] => :start(day(line))
    ["help"] => :help
    ["topics"] => :topics
    ["quit" | "exit"] => :quit
    else => fail Puzzled { advice: not_followed }
  }
}

// Hare says one plain thing, with no aside and no question.
fn hares_words(said: [Word], listener: Animal, is_in_question: Bool) -> Statement {
  refuse_asides(said)
  statement = reading.statement(reading.key_words(said), listener)
  if is_in_question or reading.opens_question(said) { fail Puzzled { advice: reading.topics } }
  statement
}

// The words of an aside would be read as part of the statement, and its "not" would reverse that.
fn refuse_asides(statement: [Word]) {
  if reading.has_pause(statement) { fail Puzzled { advice: reading.topics } }
}

// A new day can't be undone, so no word is skipped in looking for its number.
fn day(line: Str) -> Day {
  if reading.lone_number(line) is some(number) and Day.numbered(number) is some(chosen) {
    return chosen
  }

  fail Puzzled { advice: "There are five days. Type \"days\" to see them." }
}

fn animal(name: Str) -> Animal {
  reading.animal(name) else fail Puzzled { advice: "Name an animal: Elephant, Hippo or Parrot." }
}

fn giant(name: Str) -> Giant {
  reading.animal(name)?.giant() else fail Puzzled { advice: "Name a giant: Elephant or Hippo." }
}

fn sign(words: [Str]) -> Sign {
  match words.filter(word => word is not "some" | "fake") {
    ["tracks"] | ["lion" | "lion's", "tracks"] => :tracks
    ["rinds"] | ["melons", "rinds"] => :rinds
    ["furrows"] => :furrows
    else => fail Puzzled { advice: "Hare can stage tracks, rinds or furrows." }
  }
}

fn place(name: Str) -> Place {
  Place.from_name(name) else fail Puzzled {
    advice: "Hare can go to the field, the forest, the river or the waterhole.",
  }
}
