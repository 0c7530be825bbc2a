// Reads the names and statements in what the player types.
import ./savanna { Animal, Giant, Speaker }
import ./statements { Fact, Statement }

// A line that the game can't make sense of, and what to tell the player about it.
pub data Puzzled { advice: Text }

const pauses = ascii_set(",.!?:;")
const spaces = ascii_set(" \t\r\"")

const filler: List<Text> = [
  "a", "am", "an", "are", "at", "did", "has", "in", "is", "of", "on", "than", "that", "the",
  "there", "there's", "to", "under", "very",
]

table plain_word(word: Str) -> Str {
  "i" or "i'm" or "me"                         => "hare"
  "he" or "he's" or "him"                      => "elephant"
  "she's" or "her"                             => "she"
  "hippopotamus"                               => "hippo"
  "you're"                                     => "you"
  "isn't" or "aren't" or "didn't" or "doesn't" => "not"
  "think" or "believe" or "believes"           => "thinks"
  "know" or "knows"                            => "thinks"
  "melon"                                      => "melons"
  "lions"                                      => "lion"
  "weaker"                                     => "weak"
  "stronger"                                   => "strong"
  "eat"                                        => "ate"
  "take"                                       => "took"
  else                                         => word
}

// Whether the word stands for "not", which it doesn't in "no, there is a lion" or "gone weak".
// `next` is empty before a pause.
table means_not(word: Str, next: Str) -> Bool {
  "no"    | "melons" or "lion" or "rope" => true
  "no"    | "weak" or "strong" or "liar" => true
  "never" | ""                           => false
  "never" | _                            => true
  "gone"  | ""                           => true
  _       | _                            => false
}

// A word of a typed line, with one spelling for each meaning. A phrase runs up to a pause.
pub type Word { spelling: Str, is_filler: Bool, starts_phrase: Bool }

// Cuts up a line that's in lower case. Whatever else reads the line goes by these words.
pub fn words(lower_line: Str) -> List<Word> {
  var all = List<Word>()
  for phrase in lower_line.split_in(pauses) {
    var plain = phrase.split_in(spaces)
    plain.retain(word => not word.is_empty())
    for edit word in plain { word = plain_word(word) }
    for at, word in plain {
      all.push(Word {
        spelling: if means_not(word, plain.get(at + 1) else "") { "not" } else { word },
        is_filler: filler.any(skipped => skipped == word),
        starts_phrase: at == 0,
      })
    }
  }

  all
}

// The words that carry meaning.
pub fn key_words(typed: [Word]) -> List<Str> {
  typed.filter_map(word => if word.is_filler { none } else { word.spelling })
}

// All the words that follow this key word, where it first comes.
pub fn after(typed: [Word], key_word: Str) -> [Word] {
  from typed

  at = typed.find_where(word => word.spelling == key_word) else panic("the key word was typed")
  typed[at + 1..]
}

// Whether there's punctuation between two of the words.
pub fn has_pause(typed: [Word]) -> Bool {
  typed is [_, ..] and typed[1..].any(word => word.starts_phrase)
}

pub fn opens_question(typed: [Word]) -> Bool {
  typed is [first, ..] and first.spelling is "is" | "are" | "did"
}

// The number in a line such as "day 2". It must be all that follows the first space, but for any
// punctuation that ends the line. Going by words would make 5 of ".5".
pub fn lone_number(line: Str) -> Int? {
  (_, rest) = line.trim_chars(spaces).trim_chars(pauses).trim_chars(spaces).cut_in(spaces)
  (try rest).trim_chars(spaces).to_int()
}

// An animal that's named by itself, outside a statement.
pub fn animal(name: Str) -> Animal? {
  if name == "she" { Animal.hippo } else { Animal.from_name(name) }
}

// "She" is whichever of Hippo and Parrot came up first, though Parrot can only think or lie. The
// listener comes first of all, unless it's being called "you".
fn who_she_is(typed: [Str], at: Int, listener: Animal) -> Animal {
  var named = typed[..at].filter_map(word => Animal.from_name(word))
  if not typed.has("you") { named.insert(0, listener) }
  next = typed[at + 1..].first_where(word => word != "not") else return :hippo
  if next is not "thinks" | "liar" | "lies" { return :hippo }
  named.first_where(animal => animal is not :elephant) else :hippo
}

// `listener` is who "you" means.
pub fn statement(typed: [Str], listener: Animal) -> Statement {
  words = List.filled_by(typed.size, at => match typed[at] {
    "you" => "{listener.name}"
    "she" => "{who_she_is(typed, at, listener).name}"
    else => "{typed[at]}"
  })

  var thinkers = List<Animal>(), at = 0
  while words[at..] is [name, "thinks", ..] and Animal.from_name(name) is some(thinker) {
    if thinkers.last() != thinker { thinkers.push(thinker) }
    at += 2
  }

  rest = words[at..]
  if rest.any(word => word == "thinks") {
    fail Puzzled {
      advice: "Say what Elephant, Hippo or Parrot does think, and put any \"not\" at the end, "
        + "as in \"Hippo thinks there are no melons\".",
    }
  }

  positive = rest.filter(word => word != "not")
  plain = plain_statement(positive) else fail Puzzled { advice: topics }
  is_negated = (rest.size - positive.size) % 2 == 1
  Statement { thinkers, fact: plain.fact, is_true: plain.is_true != is_negated }
}

pub const topics = """
  The animals understand talk of these things:
    there are melons              there is a lion / the lion is gone
    Elephant is weak              Parrot is a liar
    Hippo ate the melons          Hippo took the rope
    the rope is tied              Hare is on the rope
  Any may have a "not" or another name, and any may follow "Hippo thinks" or
  "Elephant thinks Hippo thinks", as deep as you like.
  """

fn plain_statement(words: [Text]) -> Statement? {
  match words {
    ["melons"] | ["melons", "thorns" | "field"] => Fact.melons.affirmed()
    ["lion"] | ["lion", "prowl" | "about" | "near" | "coming"] => Fact.lion.affirmed()
    [name, "weak"] | [name, "weak", "hare"] | ["hare", "strong", name] => {
      Fact.weak(try Giant.from_name(name)).affirmed()
    }
    [name, "strong"] | [name, "strong", "hare"] => Fact.weak(try Giant.from_name(name)).denied()
    [name, "liar" | "lies"] => Fact.liar(try speaker(name)).affirmed()
    [name, "ate", "melons"] => Fact.ate_melons(try Giant.from_name(name)).affirmed()
    [name, "took", "rope"] => Fact.took_rope(try Giant.from_name(name)).affirmed()
    ["rope", "tied"] | ["rope", "tied", "stump"] => Fact.rope_on_stump.affirmed()
    ["hare", "rope"] | ["hare", "far", "end", "rope"] => Fact.hare_on_rope.affirmed()
    else => none
  }
}

fn speaker(name: Str) -> Speaker? {
  if name == "hare" { Speaker.hare } else { Speaker.animal(try Animal.from_name(name)) }
}
