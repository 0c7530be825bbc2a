// What the animals say when they're together, and which beliefs make them say it.
import ./deeds { Condition, Drive, Remark, Urge, believing, not_believing }
import ./mind { Mind }
import ./reasons { has_its_own_reasons }
import ./savanna { Animal, Giant }
import ./statements { Fact, Statement }

// A conversation takes these in order, and leaves each when nobody has more to say on it.
pub type Topic = news | melons | slights | lion | rope | liars

// What the speaker may say to those in sight, most pressing first.
pub fn remarks(speaker: Mind, in_sight: [Animal], topic: Topic) -> List<Urge> {
  claim every urge in result { has_its_own_reasons(speaker.owner(), urge) }

  listeners = in_sight.filter_map(animal => animal.giant())
  if speaker.owner().giant() is some(giant) {
    return if listeners.is_empty() { [] } else { not_yet_said(speaker, notes(giant, topic)) }
  }

  if topic is :news { listeners.flat_map(giant => gossip(speaker, giant)) } else { [] }
}

// How a giant compares notes with its rival. Answers come before new complaints.
fn notes(giant: Giant, topic: Topic) -> List<Urge> {
  claim every urge in result { has_its_own_reasons(giant.animal, urge) }

  rival = giant.rival()
  match topic {
    :news => []
    :melons => {
      own_theft = Fact.ate_melons(giant).affirmed()
      is_accused = believing(own_theft.thought_by(rival.animal))
      [
        remark(giant, :denial, own_theft.opposite(), :pride, [
          is_accused,
          not_believing(own_theft),
        ]),
        accuse(giant, Fact.ate_melons(rival).affirmed(), :hunger),
      ]
    }
    :slights => {
      rival_is_weak = Fact.weak(rival).affirmed()
      is_strong = Fact.weak(giant).denied()
      is_doubted = is_strong.opposite().thought_by(rival.animal)
      is_known = believing(rival_is_weak.thought_by(giant.animal).thought_by(rival.animal))
      [
        disown(giant, :weak(rival)),
        remark(giant, :taunt, rival_is_weak, :pride, [believing(rival_is_weak), is_known]),
        accuse(giant, is_doubted, :pride),
        remark(giant, :boast, is_strong, :pride, [believing(is_strong), believing(is_doubted)]),
      ]
    }
    :lion => [
      disown(giant, :lion),
      accuse(giant, Fact.lion.affirmed().thought_by(rival.animal), :pride),
    ]
    :rope => {
      took = Fact.took_rope(giant).affirmed()
      is_unknown = not_believing(took.thought_by(rival.animal))
      [remark(giant, :confession, took, :fear, [believing(took), is_unknown])]
    }
    :liars => [Fact.liar(:hare), Fact.liar(:animal(rival.animal))].map(
      fact => accuse(giant, fact.affirmed(), :pride)
    )
  }
}

fn remark(
  giant: Giant,
  kind: Remark,
  statement: Statement,
  drive: Drive,
  conditions: [Condition],
) -> Urge {
  Urge { action: :say(kind, giant.rival(), statement), drive, conditions }
}

fn accuse(giant: Giant, charge: Statement, drive: Drive) -> Urge {
  remark(giant, :accusation, charge, drive, [believing(charge)])
}

// "You think that I think so, but I don't."
fn disown(giant: Giant, fact: Fact) -> Urge {
  thought = fact.affirmed()
  is_supposed = believing(thought.thought_by(giant.animal).thought_by(giant.rival().animal))
  Urge {
    action: :disown(giant, fact),
    drive: :pride,
    conditions: [is_supposed, not_believing(thought)],
  }
}

// Parrot tells a giant whatever concerns it, if she thinks that it doesn't know yet.
pub fn gossip(parrot: Mind, giant: Giant) -> List<Urge> {
  claim every urge in result {
    has_its_own_reasons(:parrot, urge) and urge.action is :say(:gossip, to, _) and to == giant
  }

  urges = news_for(giant).map(news => Urge {
    action: :say(:gossip, giant, news),
    drive: :pride,
    conditions: [believing(news), not_believing(news.thought_by(giant.animal))],
  })

  not_yet_said(parrot, urges)
}

fn news_for(giant: Giant) -> List<Statement> {
  rival = giant.rival()
  var news: List<Statement> = [Fact.weak(giant).affirmed().thought_by(rival.animal)]
  for fact in [Fact.melons, Fact.lion] {
    news.push(fact.affirmed().thought_by(rival.animal))
    news.push(fact.affirmed().thought_by(giant.animal).thought_by(rival.animal))
  }

  news + [Fact.took_rope(rival), Fact.rope_on_stump, Fact.liar(:hare)].map(fact => fact.affirmed())
}

fn not_yet_said(speaker: Mind, urges: [Urge]) -> List<Urge> {
  urges.filter(urge => match urge.action {
    :say(_, listener, statement) => not speaker.has_told(listener.animal, statement)
    :disown(giant, fact) => not speaker.has_shared(:disowned(giant, fact), giant.rival().animal)
    else => true
  })
}
