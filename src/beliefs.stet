// One animal's beliefs about plain facts, and how it weighs what it's told. What it thinks that
// others believe is in mind.stet.
import ./calendar { Day }
import ./savanna { Animal, Giant, Sign, Speaker }
import ./statements { Fact, Statement }

pub type Source =
  | nature
  | seen
  | sign(Sign)
  | told(Speaker)
  // Only in a picture of another's mind: someone said that this is what the other thinks.
  | reported(Speaker)
  | concluded(from: List<Statement>)
  | caught_in(lie: Statement)
  | caught_faking(Sign)

// Whether the animal worked it out for itself.
pub fn Source.is_conclusion(self) -> Bool {
  self is :concluded(_) | :caught_in(_) | :caught_faking(_)
}

fn Source.settles(self, fact: Fact) -> Bool {
  match self {
    :nature | :seen | :concluded(_) | :caught_in(_) | :caught_faking(_) => true
    :told(teller) => is_first_hand(teller, fact.affirmed())
    :sign(_) | :reported(_) => false
  }
}

fn Source.is_firmer_than(self, other: Source, fact: Fact) -> Bool {
  self is :seen or (@settles(fact) and not other.settles(fact))
}

// `tellers` are all those who have said so and been believed, and who stand to be shown up.
pub data Belief { is_true: Bool, source: Source, tellers: List<Speaker> = [] }

// What a listener makes of something that it hears.
pub type Verdict =
  | believed
  | distrusted  // The speaker is known for a liar.
  | knows_better
  | knew_already  // It's about the listener itself, who agrees.
  | caught_lying
  | needs_sign     // Talk alone won't convince this animal of this fact.
  | needs_witness  // Hare's word isn't enough for what's in another's mind.

table needs_sign(listener: Animal, fact: Fact) -> Bool {
  :elephant | :lion   => true
  :hippo    | :melons => true
  _         | _       => false
}

fn takes_gossip_from_hare(listener: Animal, day: Day) -> Bool {
  listener is :hippo and day is not :wary_hippo
}

pub type Beliefs { pub readonly owner: Animal, pub readonly day: Day, by_fact: Map<Fact, Belief> }
  // Nobody works out that it is itself a liar. This covers the pictures of other minds too, at any
  // depth, since each has Beliefs of its own.
  claim if @by_fact.get(:liar(:animal(@owner))) is some(held) {
    not (held.is_true and held.source.is_conclusion())
  }
  // For as long as it believes what it saw, it remembers that it saw it. Who lies can't be seen.
  claim every method except [give_up] { keeps_sights(old self, self) }

spec fn keeps_sights(before: Beliefs, after: Beliefs) -> Bool {
  every fact: Fact {
    if before.about(fact) is some(was) and was.source is :seen and fact is not :liar(_) {
      after.has_seen(fact, was.is_true) or after.has(fact, not was.is_true)
    }
  }
}

pub spec fn Beliefs.has_seen(self, fact: Fact, is_true: Bool) -> Bool {
  @has(fact, is_true) and @about(fact)?.source is some(:seen)
}

pub fn Beliefs.new(owner: Animal, day: Day) -> Beliefs {
  var beliefs = Beliefs { owner, day, by_fact: Map() }
  beliefs.hold(:food_at_home, true, :nature)
  if owner.giant() is some(giant) {
    beliefs.hold(:weak(giant), false, :nature)
    beliefs.hold(:ate_melons(giant), false, :nature)
  }

  beliefs
}

pub fn Beliefs.about(self, fact: Fact) -> Belief? {
  @by_fact.get(fact) else @taken_for_granted(fact)
}

// An animal knows that it isn't a liar, and that it hasn't taken the rope until it does. These
// aren't stored, so gossip that it thinks so is still put down to the teller.
fn Beliefs.taken_for_granted(self, fact: Fact) -> Belief? {
  is_about_self = match fact {
    :liar(speaker) => speaker == :animal(@owner)
    :took_rope(giant) => giant.animal == @owner
    else => false
  }

  if is_about_self { Belief { is_true: false, source: :nature } } else { none }
}

pub fn Beliefs.has(self, fact: Fact, is_true: Bool = true) -> Bool {
  @about(fact) is some(belief) and belief.is_true == is_true
}

// The beliefs that the animal didn't wake up with.
pub fn Beliefs.learned(self) -> List<(Statement, Source)> {
  @by_fact.filter_map((fact, belief) => {
    if belief.source is :nature { return none }
    (Statement { fact, is_true: belief.is_true }, belief.source)
  })
}

// A belief that's already held keeps its source, unless this one is firmer.
pub fn Beliefs.hold(edit self, fact: Fact, is_true: Bool, take source: Source) {
  proved require not (fact == :liar(:animal(@owner)) and is_true and source.is_conclusion())

  // Whatever it had heard before, it's sure of what it sees, works out or hears first-hand.
  claim @has(fact, is_true)
  claim if source is :seen { @has_seen(fact, is_true) }
  claim if source.is_conclusion() { @is_sure_about(fact) }
  claim if source is :told(:animal(teller)) and fact.authority() == teller { @is_sure_about(fact) }

  // Nor does hearing it again make it less sure.
  claim if (old @by_fact).get(fact)?.is_true == is_true and (old self).is_sure_about(fact) {
    @is_sure_about(fact)
  }

  claim every other: Fact { other == fact or @about(other) == (old self).about(other) }

  if @by_fact.get(fact)?.is_true != is_true { @by_fact[fact] = Belief { is_true, source } }
  edit held = @by_fact[fact]
  if source is :told(teller) { held.tellers.push_unique(teller) }
  if source.is_firmer_than(held.source, fact) { held.source = source }
}

// Stops believing that the fact is so, which isn't to believe that it's false.
pub fn Beliefs.give_up(edit self, fact: Fact) {
  claim @about(fact)
    == if (old self).has(fact) { @taken_for_granted(fact) } else { (old self).about(fact) }

  claim every other: Fact { other == fact or @about(other) == (old self).about(other) }

  @by_fact.retain((other, belief) => not (other == fact and belief.is_true))
}

pub fn is_first_hand(speaker: Speaker, statement: Statement) -> Bool {
  speaker is :animal(animal) and statement.authority() == animal
}

// This can't see into pictures of other minds, so it finds :knows_better for talk of the owner even
// where the owner agrees. Either way the talk is no news, and Mind.judge tells the two apart.
pub fn Beliefs.weigh(self, speaker: Speaker, statement: Statement) -> Verdict {
  // Nobody takes the word of a known liar, or another's word about itself.
  claim if @has(:liar(speaker)) or statement.authority() == @owner { result is not :believed }

  // Hearsay is no match for what the animal is sure of.
  claim if statement.thinkers.is_empty() and not is_first_hand(speaker, statement) {
    result is not :believed
      or @has(statement.fact, statement.is_true)
      or not @is_sure_about(statement.fact)
  }

  // Hare's talk of a plain fact is caught as a lie just when it goes against what the animal saw,
  // whomever it's about. Who lies can't be seen.
  claim if speaker is :hare
      and statement.thinkers.is_empty()
      and statement.fact is not :liar(_)
      and not @has(:liar(:hare)) {
    (result is :caught_lying) == @has_seen(statement.fact, not statement.is_true)
  }

  // Only Hippo takes Hare's word for what another thinks, and not on day 5. An animal's is good.
  claim if statement.thinkers is [thinker, ..] and thinker != @owner and not @has(:liar(speaker)) {
    (result is :believed)
      == (speaker is not :hare or (@owner is :hippo and @day is not :wary_hippo))
  }

  if @has(:liar(speaker)) { return :distrusted }
  if statement.authority() == @owner { return @weigh_talk_of_self(speaker, statement) }
  if is_first_hand(speaker, statement) { return :believed }
  if statement.thinkers.is_empty() { return @weigh_plain_talk(statement) }
  if speaker is :hare and not takes_gossip_from_hare(@owner, @day) { return :needs_witness }
  :believed
}

// A giant knows best what it doesn't think.
pub fn Beliefs.weigh_disowning(self, speaker: Giant) -> Verdict {
  if @has(:liar(:animal(speaker.animal))) { :distrusted } else { :believed }
}

// An insult isn't counted as a lie. It's one to deny what the listener saw itself do, and for Hare
// to put a thought in the listener's head.
fn Beliefs.weigh_talk_of_self(self, speaker: Speaker, statement: Statement) -> Verdict {
  claim result is not :believed

  if statement.thinkers.is_empty() and @about(statement.fact) is some(held) {
    if held.source is :seen and held.is_true != statement.is_true { return :caught_lying }
  }

  is_invented = statement.thinkers.size == 1 and not @has(statement.fact, statement.is_true)
  if speaker is :hare and is_invented { :caught_lying } else { :knows_better }
}

fn Beliefs.weigh_plain_talk(self, statement: Statement) -> Verdict {
  fact = statement.fact
  if fact == :liar(:animal(@owner)) { return :knows_better }
  if @about(fact) is some(held) {
    if held.is_true == statement.is_true { return :believed }
    if held.source is :seen { return :caught_lying }
    if @is_sure_about(fact) { return :knows_better }
  }

  if statement.is_true and needs_sign(@owner, fact) { :needs_sign } else { :believed }
}

// Whether the animal's opinion is proof against signs and hearsay.
fn Beliefs.is_sure_about(self, fact: Fact) -> Bool {
  @about(fact) is some(held) and held.source.settles(fact)
}

// The furrows don't say which giant was dragged, but each knows that it wasn't itself.
fn suggested_by(sign: Sign) -> List<Fact> {
  match sign {
    :tracks => [:lion]
    :rinds => [:melons]
    :furrows => [:weak(:elephant), :weak(:hippo)]
  }
}

pub fn Beliefs.read_sign(edit self, sign: Sign) {
  // A sign is no match for what the animal is sure of.
  claim every fact: Fact {
    if (old self).is_sure_about(fact) { @about(fact) == (old self).about(fact) }
  }

  claim every fact: Fact {
    fact is :lion | :melons | :weak(_) or @about(fact) == (old self).about(fact)
  }

  for fact in suggested_by(sign) {
    if not @is_sure_about(fact) { @hold(fact, true, :sign(sign)) }
  }
}

// Takes in what the speaker said about a plain fact, once it has been believed.
pub fn Beliefs.accept(edit self, speaker: Speaker, statement: Statement) {
  if is_first_hand(speaker, statement) {
    @discover(statement.fact, statement.is_true, :told(speaker))
  } else {
    @hold(statement.fact, statement.is_true, :told(speaker))
  }
}

// Learns a fact for certain, which shows up whoever had said otherwise.
pub fn Beliefs.discover(edit self, fact: Fact, is_true: Bool, take source: Source) {
  proved require not (fact == :liar(:animal(@owner)) and is_true and source.is_conclusion())
  claim fact is :liar(_) or @has(fact, is_true)
  claim if source is :seen and fact is not :liar(_) { @has_seen(fact, is_true) }
  claim every other: Fact {
    other == fact or other is :liar(_) or @about(other) == (old self).about(other)
  }

  was = @about(fact)
  @hold(fact, is_true, source)
  if was is some(mistake) and mistake.is_true != is_true {
    for teller in mistake.tellers { @call_liar(teller, Statement { fact, is_true: not is_true }) }
  }

  // If the melons weren't stolen then there never were any, and it's plain whose field got dug.
  if fact is :ate_melons(_) and not is_true and was?.source is some(:concluded(_)) {
    @hold(:liar(:hare), true, :concluded([Fact.melons.denied(), fact.denied()]))
  }
}

// A giant that has dug for nothing would sooner suspect its rival than itself of being a fool.
pub fn Beliefs.find_no_melons(edit self, digger: Giant) {
  if digger.animal != @owner { return @discover(:melons, false, :seen) }
  @hold(:melons, false, :seen)
  theft = Fact.ate_melons(digger.rival())
  if not @is_sure_about(theft) { @hold(theft, true, :concluded([Fact.melons.denied()])) }
}

pub fn Beliefs.see_strain(edit self, giant: Giant) {
  if @has(:hare_on_rope) {
    @hold(:weak(giant), true, :concluded([Fact.hare_on_rope.affirmed()]))
  }
}

// A rope has only two ends. If each giant had one, then Hare had neither, and has beaten nobody.
pub fn Beliefs.count_rope_ends(edit self) {
  claim every fact: Fact {
    fact is :liar(_) | :hare_on_rope | :weak(_) or @about(fact) == (old self).about(fact)
  }

  if not (@has(:hare_on_rope) and Giant.all.all(giant => @has(:took_rope(giant)))) { return }
  both_ends = Source.concluded(Giant.all.map(giant => Fact.took_rope(giant).affirmed()))
  @hold(:hare_on_rope, false, both_ends)
  @call_liar(:hare, Fact.hare_on_rope.affirmed())
  for giant in Giant.all {
    invariant every other: Giant {
      (old self).about(:weak(other))?.source is not some(:seen)
        or @about(:weak(other)) == (old self).about(:weak(other))
    }

    invariant @has(:hare_on_rope, false)

    if @about(:weak(giant))?.source is some(:concluded(_)) { @hold(:weak(giant), false, both_ends) }
  }
}

// An animal that finds its own words false knows that it meant them.
pub fn Beliefs.call_liar(edit self, speaker: Speaker, lie: Statement) {
  if speaker != :animal(@owner) { @hold(:liar(speaker), true, :caught_in(lie)) }
}
