// Turns a typed line into a command.
import ./calendar { Day }
import ./chronicle { Move }
import ./reading { Puzzled }
import ./savanna { Animal, Giant, Place, Sign }
import ./statements { Statement }

pub type Command =
  | move(Move)
  | go_to(Animal)  // Wherever it is now.
  | look
  | mind(Animal)
  | ask(Animal, Statement)  // Does the animal believe this?
  | why(Animal?)
  | study(Animal)
  | hint
  | tale
  | undo
  | again
  | days
  | start(Day)
  | help
  | topics
  | quit

fn Command.only_asks(self) -> Bool {
  self is :look
    | :mind(_)
    | :ask(_, _)
    | :why(_)
    | :study(_)
    | :hint
    | :tale
    | :days
    | :help
    | :topics
}

const not_followed = "The storyteller doesn't follow. Type \"help\" for what Hare can do."

pub const help = """
  Hare's moves, each of which takes twenty minutes:
    go PLACE              to the field, forest, river or waterhole
    tell ANIMAL WORDS     aloud, as in: tell hippo elephant thinks you are weak
    whisper ANIMAL WORDS  so that nobody else hears
    lead ANIMAL           have it walk with you, in plain sight
    hide ANIMAL           have it creep after you, to watch and listen in secret
    dismiss ANIMAL        let it go
    stage SIGN            leave tracks (of a lion), rinds (of melons) or furrows
                          (of a dragged giant) here, for whoever comes by
    challenge GIANT       to a tug-of-war, and offer it one end of the rope
    tie                   the middle of the rope to the stump
    pull                  from the stump, signal to whoever holds the rope
    wait                  let the animals get on with it
    sunset                wait out the rest of the day
  These take no time:
    look                  where everyone is
    study ANIMAL          whom it believes, and what it takes to move it
    mind ANIMAL           what it believes, and what it thinks others believe
    does ANIMAL think...  as in: does elephant think hippo thinks he is weak
    why [ANIMAL]          the beliefs behind the latest deeds, or all of one's
    topics                what can be said
    tale                  the whole fable so far
    undo, again           take back a move, or the whole day
    days, day NUMBER      list the five days, or start one
    hint, help, quit
  """

// Key words leave out what makes a line a question, so no question is acted on.
pub fn parse(line: Str) -> Command {
  command = by_key_words(line)
  if command is :move(:tell(_, _) | :whisper(_, _)) {
    if reading.is_question(line) or reading.is_question(reading.after_key_words(line, 2)) {
      fail Puzzled { advice: reading.topics }
    }
  } else if reading.is_question(line) and not command.only_asks() {
    fail Puzzled { advice: not_followed }
  }

  command
}

fn by_key_words(line: Str) -> Command {
  words = reading.key_words(line)
  match words {
    ["tell", name, ..] => {
      listener = animal(name)
      refuse_asides(reading.after_key_words(line, 2))
      :move(:tell(listener, reading.statement(words[2..], listener)))
    }
    ["whisper", name, ..] => {
      listener = animal(name)
      refuse_asides(reading.after_key_words(line, 2))
      :move(:whisper(listener, reading.statement(words[2..], listener)))
    }
    ["go", name] if reading.animal(name) is some(sought) => :go_to(sought)
    ["go", name] => :move(:go(place(name)))
    [name] if Place.from_name(name) is some(named) => :move(:go(named))
    ["lead" | "bring", name] => :move(:lead(animal(name)))
    ["hide", name] => :move(:hide(animal(name)))
    ["dismiss", name] => :move(:dismiss(animal(name)))
    ["stage", ..] => :move(:stage(sign(words[1..])))
    ["challenge", name] | ["give", "rope", name] | ["give", name, "rope"] =>
      :move(:challenge(giant(name)))
    ["tie"] | ["tie", "rope"] | ["tie", "rope", "stump"] => :move(:tie)
    ["pull"] | ["pull", "rope" | "stump"] => :move(:pull)
    ["wait"] => :move(:wait)
    ["sunset"] | ["wait", "for" | "until", "sunset"] => :move(:wait_for_sunset)
    ["look" | "l"] => :look
    ["mind", name] => :mind(animal(name))
    ["does", name, "thinks", ..] => {
      thinker = animal(name)
      refuse_asides(reading.after_key_words(line, 3))
      :ask(thinker, reading.statement(words[1..], thinker).inner())
    }
    ["why"] => :why(none)
    ["why", name] => :why(animal(name))
    ["study", name] => :study(animal(name))
    ["hint"] => :hint
    ["tale"] => :tale
    ["undo"] => :undo
    ["again" | "restart"] => :again
    ["days"] => :days
    ["day", ..] => :start(day(line))
    ["help"] => :help
    ["topics"] => :topics
    ["quit" | "exit"] => :quit
    else => fail Puzzled { advice: not_followed }
  }
}

// The words of an aside would be read as part of the statement, and its "not" would reverse that.
fn refuse_asides(statement: Str) {
  if reading.has_pause(statement) { fail Puzzled { advice: reading.topics } }
}

// A new day can't be undone, so this goes by the line as typed. Key words would make 5 of ".5".
fn day(line: Str) -> Day {
  if reading.typed_words(line) is [_, digits] and digits.to_int() is some(number) {
    if Day.numbered(number) is some(chosen) { return chosen }
  }

  fail Puzzled { advice: "There are five days. Type \"days\" to see them." }
}

fn animal(name: Str) -> Animal {
  reading.animal(name) else fail Puzzled { advice: "Name an animal: Elephant, Hippo or Parrot." }
}

fn giant(name: Str) -> Giant {
  reading.animal(name)?.giant() else fail Puzzled { advice: "Name a giant: Elephant or Hippo." }
}

fn sign(words: [Text]) -> Sign {
  match words.filter(word => word is not "some" | "fake") {
    ["tracks"] | ["lion" | "lion's", "tracks"] => :tracks
    ["rinds"] | ["melons", "rinds"] => :rinds
    ["furrows"] => :furrows
    else => fail Puzzled { advice: "Hare can stage tracks, rinds or furrows." }
  }
}

fn place(name: Str) -> Place {
  Place.from_name(name) else fail Puzzled {
    advice: "Hare can go to the field, the forest, the river or the waterhole.",
  }
}
