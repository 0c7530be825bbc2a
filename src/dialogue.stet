// The words that the narrator gives to the animals when they talk to each other.
import ./chronicle { Reaction }
import ./deeds { Remark }
import ./english { Voice, capitalized }
import ./mind { Mind }
import ./savanna { Animal, Giant, Speaker }
import ./statements { Fact, Statement }

pub fn quote(speaker: Speaker, listener: Animal, statement: Statement) -> Text {
  capitalized(Voice { speaker, listener }.say(statement))
}

pub fn line(speaker: Mind, remark: Remark, listener: Giant, statement: Statement) -> Text {
  name = speaker.owner().title
  words = quote(:animal(speaker.owner()), listener.animal, statement)
  if set_piece(speaker.owner(), remark, statement.fact) is some(set) { return set }
  loudly = if speaker.owner() is :elephant { "trumpeted" } else { "bellowed" }
  match remark {
    :gossip => "\"Have you heard, {listener.animal.title}?\" shrieked Parrot. \"{words}!\""
    :accusation if has_heard_it_from(speaker, listener, statement) => {
      "\"{words},\" {name} agreed, \"from one end to the other.\""
    }
    :accusation | :denial => "\"{words}!\" {loudly} {name}."
    :taunt => "\"{words},\" said {name}, \"and I don't care who hears it.\""
    :boast => "\"{words}!\" {loudly} {name}, and stamped so that the ground jumped."
    :confession => confession(speaker, listener)
  }
}

pub fn disowns(speaker: Giant, fact: Fact) -> Text {
  set_piece(speaker.animal, :denial, fact) else panic("a giant only disowns a slight or a lion")
}

fn has_heard_it_from(speaker: Mind, listener: Giant, statement: Statement) -> Bool {
  speaker.opinion(statement.thought_by(listener.animal)) is some(held)
    and held.is_true == statement.is_true
    and held.source == :reported(:animal(listener.animal))
}

// The giants often have the same complaint, so each has its own way of putting it.
fn set_piece(speaker: Animal, remark: Remark, fact: Fact) -> Str? {
  (elephants, hippos) = match (remark, fact) {
    (:accusation, :ate_melons(_)) => (
      `"I hope," said Elephant coldly, "that you enjoyed my melons."`,
      `"Somebody," said Hippo, "got to those melons before me. Somebody with a trunk."`,
    )
    (:denial, :ate_melons(_)) => (
      `"Madam," said Elephant, "not one melon has passed these tusks."`,
      `"Melons?" said Hippo. "I have not had a melon since last year's rains."`,
    )
    (:accusation, :weak(_)) => (
      `"I know what you think of me," said Elephant. "No stronger than a hare, is it?"`,
      `"So I am a weakling, am I?" said Hippo. "Oh yes. These things get back to one."`,
    )
    (:denial, :weak(_)) => (
      `"I have thought you many things," said Elephant, "but I do not think you weak."`,
      `"Whatever you have heard," said Hippo, "I do not think you weak. Only vain."`,
    )
    (:accusation, :lion) => (
      `"I understand," said Elephant, "that you have been upset about a lion."`,
      `"They say," said Hippo sweetly, "that you have been quaking at a lion."`,
    )
    (:denial, :lion) =>
      (`"I believe in no lion," said Elephant.`, `"There is no lion that I know of," said Hippo.`)
    else => return none
  }

  if speaker is :elephant { elephants } else { hippos }
}

fn confession(speaker: Mind, listener: Giant) -> Text {
  owner = speaker.owner()
  if speaker.believes(Fact.took_rope(listener).affirmed()) {
    return "\"You took a rope from him?\" said {owner.title} slowly. \"So did I. "
      + "{capitalized(owner.home.at)}.\""
  }

  lowered = "{owner.title} lowered {owner.his} voice."
  if speaker.believes(Fact.weak(listener.rival()).affirmed()) {
    "{lowered} \"Be careful of that hare. I took a rope from him today, and I could not "
      + "shift him.\""
  } else {
    "{lowered} \"I took a rope from that hare today, and I am not easy about it.\""
  }
}

// What a giant's words did to a listener. In a quarrel, only the turning points are worth telling.
pub fn sinks_in(topic: Fact, reaction: Reaction) -> List<Text> {
  listener = reaction.animal
  if listener is :parrot { return [] }
  if reaction.verdict == :distrusted {
    return ["{listener.title} {scoffs(topic, reaction.held_it_already)}."]
  }

  dawned = reaction.news.filter(notion => notion.is_conclusion()).map(notion => notion.statement)
  if dawned.has(Fact.hare_on_rope.denied()) {
    return [
      if listener is :hippo {
        "Hippo stopped chewing. A rope, she reflected, has only two ends."
      } else {
        "Elephant counted the ends of a rope. He counted them again. Neither had a hare on it."
      },
    ]
  }

  dawned.filter_map(statement => {
    :liar(liar) = statement.fact else return none
    if listener is :elephant {
      "A small, cold thought about {liar.title()} came into Elephant's head."
    } else {
      "Hippo began to wonder about {liar.title()}."
    }
  })
}

table scoffs(fact: Fact, held_it_already: Bool) -> Str {
  :ate_melons(_) | false => "did not believe a word"
  :weak(_)       | _     => "let the liar talk"
  :took_rope(_)  | false => "had never heard such an obvious lie"
  _              | _     => "only sniffed"
}
