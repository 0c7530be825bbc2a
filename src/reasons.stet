// Which beliefs explain each action. Only the prover reads this. It's written apart from
// motives.stet and talk.stet, and must share none of their code, so that a slip there shows up.
import ./deeds { Condition, Deed, Drive, Remark, Resolve, Urge }
import ./savanna { Animal, Giant }
import ./statements { Fact, Statement }

// The doer thinks that the thinkers think so.
spec fn thinks(thinkers: List<Animal>, fact: Fact) -> Condition {
  Condition { statement: Statement { thinkers, fact }, is_believed: true }
}

spec fn doubts(thinkers: List<Animal>, fact: Fact) -> Condition {
  Condition { ..thinks(thinkers, fact), is_believed: false }
}

spec fn is_from(urge: Urge, drive: Drive, reasons: [Condition]) -> Bool {
  urge.drive == drive and urge.conditions == reasons
}

// Whether the urge's drive and conditions are just those that this animal has for its action.
pub spec fn has_its_own_reasons(doer: Animal, urge: Urge) -> Bool {
  hare_lies = Fact.liar(:hare)
  rival: Animal = if doer is :elephant { :hippo } else { :elephant }
  match urge.action {
    :follow_hare(_) => is_from(urge, if doer is :hippo { :fear } else { :pride }, [
      thinks([], :something_afoot),
      doubts([], hare_lies),
    ])
    :go_home(_) => is_from(urge, :pride, [thinks([], hare_lies)])
      or is_from(urge, :hunger, [thinks([], :food_at_home)])
      or is_from(urge, :hunger, [thinks([], :food_at_home), doubts([], :lion)])
    :raid(giant) => giant.animal == doer and is_from(urge, :hunger, [
      thinks([], :melons),
      thinks([rival], :melons),
      doubts([rival, doer], :melons),
      doubts([], :lion),
    ])
    :bolt(giant) => giant.animal == doer and is_from(urge, :fear, [
      thinks([], :lion),
      thinks([rival], :lion),
      doubts([rival, doer], :lion),
    ])
    :take_rope(giant) | :heave(giant) => giant.animal == doer and is_from(urge, :pride, [
      thinks([rival], :weak(giant)),
      thinks([], :hare_on_rope),
      doubts([], :weak(giant)),
      doubts([], hare_lies),
      doubts([], :rope_on_stump),
      doubts([], :took_rope(giant.rival())),
    ])
    :fly_to(giant) => doer is :parrot and is_news(urge, giant, urge.conditions[0].statement)
    :say(:gossip, giant, said) => doer is :parrot and is_news(urge, giant, said)
    :say(remark, listener, said) =>
      listener.rival().animal == doer and explains_remark(urge, remark, listener, said)
    :disown(giant, fact) => giant.animal == doer
      and (fact is :lion or fact == :weak(giant.rival()))
      and is_from(urge, :pride, [thinks([rival, doer], fact), doubts([], fact)])
    :go_to_drink => doer is not :parrot and is_from(urge, :hunger, [thinks([], :sunset)])
    :close_the_day(resolve) =>
      (doer is :parrot) == (resolve is :spread_the_tale) and explains_resolve(urge, resolve, rival)
  }
}

// Parrot believes it, and doesn't think that the giant does.
spec fn is_news(urge: Urge, giant: Giant, news: Statement) -> Bool {
  urge.drive is :pride
    and urge.conditions is [own, other]
    and own == Condition { statement: news, is_believed: true }
    and not other.is_believed
    and other.statement.thinkers == [giant.animal] + news.thinkers
    and other.statement.fact == news.fact
    and other.statement.is_true == news.is_true
}

spec fn explains_remark(urge: Urge, remark: Remark, listener: Giant, said: Statement) -> Bool {
  speaker = listener.rival()
  (me, you) = (speaker.animal, listener.animal)
  meant = Condition { statement: said, is_believed: true }
  match remark {
    :accusation =>
      is_from(urge, if said.fact is :ate_melons(_) { :hunger } else { :pride }, [meant])
    :denial => said == Statement { fact: :ate_melons(speaker), is_true: false }
      and is_from(urge, :pride, [thinks([you], said.fact), doubts([], said.fact)])
    :taunt => said == Statement { fact: :weak(listener) }
      and is_from(urge, :pride, [meant, thinks([you, me], said.fact)])
    :boast => said == Statement { fact: :weak(speaker), is_true: false }
      and is_from(urge, :pride, [meant, thinks([you], said.fact)])
    :confession => said == Statement { fact: :took_rope(speaker) }
      and is_from(urge, :fear, [meant, doubts([you], said.fact)])
    :gossip => false
  }
}

spec fn explains_resolve(urge: Urge, resolve: Resolve, rival: Animal) -> Bool {
  hare_lies = Fact.liar(:hare)
  match resolve {
    :chase_hare => is_from(urge, :pride, [thinks([], hare_lies), thinks([:parrot], hare_lies)])
    :hush_it_up => is_from(urge, :fear, [thinks([], hare_lies), doubts([:parrot], hare_lies)])
    :feud => is_from(urge, :pride, [thinks([], :liar(:animal(rival))), doubts([], hare_lies)])
    :sleep_soundly => is_from(urge, :hunger, [thinks([], :food_at_home), doubts([], hare_lies)])
    :spread_the_tale => is_from(urge, :pride, [thinks([], hare_lies)])
  }
}

// The rest is what would spoil the tale, whatever the list above says.

pub proof fn nobody_helps_hare_with_open_eyes(deed: Deed) {
  claim if deed.urge.action is :follow_hare(_) | :take_rope(_) | :heave(_) {
    not deed.mind.believes(Statement { fact: :liar(:hare) })
  }

  claim if deed.urge.action is :take_rope(_) | :heave(_) {
    deed.mind.believes(Statement { fact: :hare_on_rope })
      and not deed.mind.believes(Statement { fact: :rope_on_stump })
  }

  claim if deed.urge.action is :raid(_) { deed.mind.believes(Statement { fact: :melons }) }
  claim if deed.urge.action is :bolt(_) { deed.mind.believes(Statement { fact: :lion }) }
}

// A speaker believes what it says, or in denying a deed, at least doesn't believe that it did it.
pub proof fn only_hare_tells_lies(deed: Deed) {
  claim if deed.urge.action is :say(remark, _, said) {
    if remark is :denial and said.thinkers.is_empty() {
      not said.is_true and not deed.mind.believes(Statement { fact: said.fact })
    } else {
      deed.mind.believes(said)
    }
  }

  // Nor does it disown a thought that it has.
  claim if deed.urge.action is :disown(_, fact) { not deed.mind.believes(Statement { fact }) }
}
