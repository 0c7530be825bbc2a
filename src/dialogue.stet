// The words that the narrator gives to the animals when they talk to each other.
import ./chronicle { Reaction }
import ./deeds { Remark }
import ./english { Voice, capitalized }
import ./mind { Mind }
import ./savanna { Animal, Giant, Speaker }
import ./statements { Fact, Statement }

pub fn quote(speaker: Speaker, listener: Animal, statement: Statement) -> Text {
  capitalized(Voice { speaker, listener }.say(statement))
}

pub fn line(speaker: Mind, remark: Remark, listener: Giant, statement: Statement) -> Text {
  name = speaker.owner().title
  words = quote(:animal(speaker.owner()), listener.animal, statement)
  loudly = if speaker.owner() is :elephant { "trumpeted" } else { "bellowed" }
  match (remark, statement.fact) {
    (:gossip, _) => "\"Have you heard, {listener.animal.title}?\" shrieked Parrot. \"{words}!\""
    (:accusation, :ate_melons(_)) =>
      "\"I hope,\" said {name} coldly, \"that you enjoyed my melons.\""
    (:accusation, :weak(_)) =>
      "\"I know what you think of me,\" said {name}. \"No stronger than a hare, is it?\""
    (:accusation, :lion) =>
      "\"They say,\" said {name}, \"that you have been quaking all day at a lion.\""
    (:accusation, :liar(:hare)) if speaker.believes(statement.thought_by(listener.animal)) => {
      "\"A liar,\" {name} agreed, \"from his ears to his tail.\""
    }
    (:accusation, _) => "\"{words}!\" {loudly} {name}."
    (:denial, :ate_melons(_)) =>
      "\"Melons?\" said {name}. \"I have not had a melon since the rains.\""
    (:denial, :weak(_)) =>
      "\"Whatever you were told,\" said {name}, \"I think no such thing of you.\""
    (:denial, _) => "\"A lion?\" said {name}. \"Whatever you were told, I believe in no lion.\""
    (:taunt, _) => "\"{words},\" said {name}, \"and I don't care who hears it.\""
    (:boast, _) => "\"{words}!\" {loudly} {name}, and stamped so that the ground jumped."
    (:confession, _) => confession(speaker, listener)
  }
}

fn confession(speaker: Mind, listener: Giant) -> Text {
  owner = speaker.owner()
  if speaker.believes(Fact.took_rope(listener).affirmed()) {
    return "\"You took a rope from him?\" said {owner.title} slowly. \"So did I. {capitalized(owner.home.at)}.\""
  }

  lowered = "{owner.title} lowered {owner.his} voice."
  if speaker.believes(Fact.weak(listener.rival()).affirmed()) {
    "{lowered} \"Be careful of that hare. I took a rope from him today, and I could not shift him.\""
  } else {
    "{lowered} \"I took a rope from that hare today, and I am not easy about it.\""
  }
}

// What a giant's words did to a listener. In a quarrel, only the turning points are worth telling.
pub fn sinks_in(reaction: Reaction) -> List<Text> {
  listener = reaction.animal
  if listener is :parrot { return [] }
  if reaction.verdict == :distrusted { return ["{listener.title} did not believe a word."] }
  dawned = reaction.news.filter(notion => notion.is_conclusion()).map(notion => notion.statement)
  if dawned.has(Fact.hare_on_rope.denied()) {
    return [
      if listener is :hippo {
        "Hippo stopped chewing. A rope, she reflected, has only two ends."
      } else {
        "Elephant counted the ends of a rope. He counted them again. Neither had a hare on it."
      },
    ]
  }

  dawned.filter_map(statement => {
    :liar(liar) = statement.fact else return none
    "A small, cold thought about {liar.title()} came into {listener.title}'s head."
  })
}
