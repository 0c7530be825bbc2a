// Puts statements into words.
import ./savanna { Animal, Speaker }
import ./statements { Fact, Statement }

// A sentence calls its speaker "I" and its listener "you". The narrator has neither, but calls
// an animal whose thoughts are being told "he" or "she".
pub data Voice {
  is_past: Bool = false,
  speaker: Speaker? = none,
  listener: Animal? = none,
  thinker: Animal? = none,
}

pub const present = Voice {}

pub fn in_thoughts_of(thinker: Animal) -> Voice { Voice { is_past: true, thinker } }

type Person = first | second | third

fn Voice.person(self, subject: Speaker) -> Person {
  if @speaker == subject { return :first }
  if subject is :animal(animal) and @listener == animal { :second } else { :third }
}

fn Voice.subject(self, subject: Speaker) -> Text {
  match @person(subject) {
    :first => "I"
    :second => "you"
    :third if subject is :animal(animal) and @thinker == animal => animal.he
    :third => subject.title()
  }
}

table to_be(person: Person, is_past: Bool) -> Str {
  :first  | false => "am"
  :third  | false => "is"
  :second | false => "are"
  :second | true  => "were"
  _       | true  => "was"
}

fn Voice.subject_is(self, subject: Speaker) -> Text {
  "{@subject(subject)} {to_be(@person(subject), @is_past)}"
}

fn Voice.subject_thinks(self, thinker: Animal) -> Text {
  subject = Speaker.animal(thinker)
  verb = if @is_past { "thought" } else if @person(subject) is :third { "thinks" } else { "think" }
  "{@subject(subject)} {verb}"
}

fn Voice.fact(self, fact: Fact, is_true: Bool) -> Text {
  is_word = to_be(:third, @is_past)
  are = to_be(:second, @is_past)
  maybe_not = if is_true { "" } else { " not" }
  maybe_no = if is_true { "" } else { " no" }
  match fact {
    :melons => "there {are}{maybe_no} melons under the thorns"
    :ate_melons(giant) => {
      ate = if @is_past { "had{maybe_not} eaten" } else if is_true { "ate" } else { "did not eat" }
      "{@subject(:animal(giant.animal))} {ate} the melons"
    }
    :lion => if is_true { "a lion {is_word} on the prowl" } else { "the lion {is_word} gone" }
    :weak(giant) => {
      "{@subject_is(:animal(giant.animal))}{if is_true { " no" } else { "" }} stronger than a hare"
    }
    :hare_on_rope => "{@subject_is(:hare)}{maybe_not} on the far end of the rope"
    :took_rope(giant) => {
      took = if @is_past {
        "had{maybe_not} taken"
      } else if is_true {
        "took"
      } else {
        "did not take"
      }

      "{@subject(:animal(giant.animal))} {took} the rope"
    }
    :rope_on_stump => "the rope {is_word}{maybe_not} tied to the stump"
    :liar(speaker) => "{@subject_is(speaker)}{maybe_not} a liar"
    :something_afoot =>
      "there {is_word} {if is_true { "something" } else { "nothing" }} worth seeing"
    :food_at_home => "there {is_word}{maybe_no} food at home"
    :sunset => "the sun {is_word}{maybe_not} setting"
  }
}

pub fn Voice.say(self, statement: Statement) -> Text {
  var words = ""
  for thinker in statement.thinkers { words.add("{@subject_thinks(thinker)} ") }
  words + @fact(statement.fact, statement.is_true)
}

// "he thought …", or "he did not think …".
pub fn held(holder: Animal, statement: Statement, is_believed: Bool) -> Text {
  verb = if is_believed { "thought" } else { "did not think" }
  "{holder.he} {verb} {in_thoughts_of(holder).say(statement)}"
}

pub fn capitalized(sentence: Str) -> Text {
  first = sentence.first_bytes(1)
  first.upper_ascii() + sentence[first.size..]
}

// "a", "a and b" or "a, b and c".
pub fn listed(items: [Text]) -> Text {
  [.., _, last] = items else return items.join("")
  "{items[..items.size - 1].join(", ")} and {last}"
}

pub fn names(animals: [Animal]) -> Text { listed(animals.map(animal => "{animal.title}")) }
