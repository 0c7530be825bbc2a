// What the animals say when they're together, and which beliefs make them say it.
import ./deeds { Urge, believing, not_believing }
import ./mind { Mind }
import ./savanna { Animal, Giant }
import ./statements { Fact, Statement }

// What the speaker may say to those in sight, most pressing first.
pub fn remarks(speaker: Mind, in_sight: [Animal]) -> List<Urge> {
  listeners = in_sight.filter_map(animal => animal.giant())
  if speaker.owner() is :parrot { listeners.flat_map(giant => gossip(speaker, giant)) } else { [] }
}

// Parrot tells a giant whatever concerns it, if she thinks that it doesn't know yet.
pub fn gossip(parrot: Mind, giant: Giant) -> List<Urge> {
  urges = news_for(giant).map(news => Urge {
    action: :say(:gossip, giant, news),
    drive: :pride,
    conditions: [believing(news), not_believing(news.thought_by(giant.animal))],
  })

  not_yet_said(parrot, urges)
}

fn news_for(giant: Giant) -> List<Statement> {
  rival = giant.rival()
  var news: List<Statement> = [Fact.weak(giant).affirmed().thought_by(rival.animal)]
  for fact in [Fact.melons, Fact.lion] {
    news.push(fact.affirmed().thought_by(rival.animal))
    news.push(fact.affirmed().thought_by(giant.animal).thought_by(rival.animal))
  }

  news + [Fact.took_rope(rival), Fact.rope_on_stump, Fact.liar(:hare)].map(fact => fact.affirmed())
}

fn not_yet_said(speaker: Mind, urges: [Urge]) -> List<Urge> {
  urges.filter(urge => {
    not (urge.action is :say(_, listener, statement)
      and speaker.has_told(listener.animal, statement))
  })
}
