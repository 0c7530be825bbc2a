// An animal's mind: its own beliefs, and its picture of everyone else's.
//
// A picture of another's mind is itself a Mind. The animal makes it by replaying the scenes at
// which it saw the other present, along with what it has been told the other thinks. So pictures
// nest to any depth, and are wrong just where the animal missed something.
import ./beliefs { Belief, Beliefs, Source, Verdict, is_first_hand }
import ./calendar { Day }
import ./savanna { Animal, Giant, Place, Sign, Speaker }
import ./statements { Fact, Statement }

pub type Event =
  | said(Speaker, Statement)
  | disowned(Giant, Fact)  // It said "I don't think so", which isn't "I think not".
  | shown(Statement)       // Anyone there can see for themselves that this is so.
  | sign_made(Sign, Place)
  | sign_found(Sign, Place)
  | rope_found(Giant)  // In its grip, some time after it took it.
  | dug(Giant)         // For melons, and found none.
  | strained(Giant)    // On the rope, and gained nothing.

// `company` is who could be seen to be there. It never has a secret watcher in it.
pub data Scene { event: Event, company: List<Animal> }

// Whether the scene gives an onlooker any clue about what is in this animal's mind.
pub spec fn gives_clue_about(scene: Scene, animal: Animal) -> Bool {
  scene.company.has(animal)
    or (scene.event is :said(speaker, statement)
      and (speaker == :animal(animal) or statement.thinkers.has(animal)))
    or (scene.event is :disowned(giant, _) and giant.animal == animal)
}

type Impression =
  | witnessed(Scene)
  | supposed(Statement, on_word_of: Speaker)  // The statement is about another's mind.
  | ruled_out(Giant, Fact)                    // The giant doesn't think this, on its own word.

fn Impression.is_about(self, animal: Animal) -> Bool {
  match self {
    :witnessed(scene) => scene.company.has(animal)
    :supposed(statement, _) => statement.thinkers.first() == animal
    :ruled_out(giant, _) => giant.animal == animal
  }
}

pub type Mind { pub readonly beliefs: Beliefs, impressions: List<Impression> = [] }

pub fn Mind.new(owner: Animal, day: Day) -> Mind { Mind { beliefs: Beliefs.new(owner, day) } }

pub fn Mind.owner(self) -> Animal { @beliefs.owner }

pub fn Mind.day(self) -> Day { @beliefs.day }

// This is the only way for another module to change a mind.
pub fn Mind.perceive(edit self, scene: Scene) {
  // A scene that gives no clue about an animal adds nothing to the picture of that animal.
  claim every other: Animal {
    gives_clue_about(scene, other) or @evidence_about(other) == (old self).evidence_about(other)
  }

  // An animal believes the sunset that it sees, and no other sight makes it doubt that.
  claim match scene.event {
    :said(_, _) => true
    :shown(Statement { fact: :sunset, is_true, .. }) => @beliefs.has(:sunset, is_true)
    else => @beliefs.about(:sunset) == (old @beliefs).about(:sunset)
  }

  // Finding a giant with the rope is as firm as seeing it taken, and says nothing of the other.
  claim every giant: Giant {
    if scene.event is :rope_found(holder) {
      @beliefs.has_seen(:took_rope(giant), true)
        == (giant == holder or (old @beliefs).has_seen(:took_rope(giant), true))
    }
  }

  // First it takes the scene in and remembers it. Pictures of other minds replay what is
  // remembered, in order, so it matters which of the two comes first.
  match scene.event {
    // Hare's gossip, if it's believed, is about what the thinker thought already. It goes ahead of
    // the scene, or the thinker would be pictured as hearing it and catching a lie.
    :said(:hare, statement) => {
      @hear(:hare, statement)
      @remember(scene)
    }
    // An animal's words go after the scene, and so overrule what a picture makes of it.
    :said(speaker, statement) => {
      @remember(scene)
      if speaker != :animal(@owner()) { @hear(speaker, statement) }
    }
    :disowned(giant, fact) => {
      @remember(scene)
      if giant.animal != @owner() { @hear_disowning(giant, fact) }
    }
    // A sight is taken in first, since a sign that's remembered is no longer news.
    else => {
      @see(scene.event)
      @remember(scene)
    }
  }

  // Then it works out what follows, unless Hare has only told it what it thinks already. Otherwise
  // it could be pictured as reasoning its way out of the very thought that it was said to have.
  is_own_thought = scene.event is :said(:hare, heard) and @is_said_to_think_as_it_does(heard)
  if not is_own_thought { @beliefs.count_rope_ends() }
}

fn Mind.remember(edit self, scene: Scene) { @impressions.push(:witnessed(scene)) }

fn Mind.see(edit self, event: Event) {
  match event {
    :shown(statement) => @beliefs.discover(statement.fact, statement.is_true, :seen)
    :sign_made(sign, _) => @beliefs.hold(:liar(:hare), true, :caught_faking(sign))
    :sign_found(sign, place) => if not @knows_of(sign, place) { @beliefs.read_sign(sign) }
    :rope_found(giant) => @beliefs.discover(:took_rope(giant), true, :seen)
    :dug(digger) => @beliefs.find_no_melons(digger)
    :strained(giant) => @beliefs.see_strain(giant)
    :said(_, _) | :disowned(_, _) => {}  // Talk has nothing to show.
  }
}

fn Mind.is_said_to_think_as_it_does(self, statement: Statement) -> Bool {
  statement.thinkers.last() == @owner() and @beliefs.has(statement.fact, statement.is_true)
}

// A sign is news only the first time, and never to one who saw it made.
fn Mind.knows_of(self, sign: Sign, place: Place) -> Bool {
  @impressions.any(impression => {
    impression is :witnessed(scene)
      and (scene.event == :sign_made(sign, place) or scene.event == :sign_found(sign, place))
  })
}

// Whether the animal remembers this happening, with the other there.
pub fn Mind.has_shared(self, event: Event, other: Animal) -> Bool {
  @impressions.any(impression => {
    impression is :witnessed(scene) and scene.event == event and scene.company.has(other)
  })
}

pub fn Mind.has_told(self, listener: Animal, statement: Statement) -> Bool {
  @has_shared(:said(:animal(@owner()), statement), listener)
}

// What the animal would make of hearing this.
pub fn Mind.judge(self, speaker: Speaker, statement: Statement) -> Verdict {
  // It knew already just what it believes about itself, unless it's a known liar who says so.
  spec is_about_self = statement.authority() == @owner()
    or (statement.thinkers.is_empty() and statement.fact == :liar(:animal(@owner())))
  claim (result is :knew_already)
    == (is_about_self and @believes(statement) and not @beliefs.has(:liar(speaker)))

  verdict = @beliefs.weigh(speaker, statement)
  if verdict is :knows_better and @believes(statement) { :knew_already } else { verdict }
}

fn Mind.hear(edit self, speaker: Speaker, statement: Statement) {
  // What the listener knew already isn't counted as a lie, and changes none of its own beliefs.
  claim if (old self).judge(speaker, statement) is :knew_already {
    identical(@beliefs, old @beliefs)
  }

  // It abides by its finding. Talk that it turns down can only cost the speaker its good name.
  spec finding = (old @beliefs).weigh(speaker, statement)
  claim if finding is :distrusted { identical(self, old self) }
  claim if finding is :believed
      and statement.thinkers.is_empty()
      and statement.fact is not :liar(_) {
    @beliefs.has(statement.fact, statement.is_true)
  }

  claim every fact: Fact {
    finding is :believed
      or fact == :liar(speaker)
      or @beliefs.about(fact) == (old @beliefs).about(fact)
  }

  // Talk adds nothing to the picture of an animal that neither speaks nor is said to think.
  claim every other: Animal {
    speaker == :animal(other)
      or statement.thinkers.has(other)
      or @evidence_about(other) == (old self).evidence_about(other)
  }

  // This has no need of judge, which would replay other minds inside every replay of this one.
  verdict = @beliefs.weigh(speaker, statement)
  if verdict is :caught_lying { @beliefs.call_liar(speaker, statement) }
  if verdict is :distrusted | :caught_lying { return }

  if verdict is :believed {
    if statement.thinkers.is_empty() {
      @beliefs.accept(speaker, statement)
    } else {
      @impressions.push(:supposed(statement, speaker))
    }
  }

  // Right or wrong, an honest speaker thinks what it says.
  if speaker is :animal(animal) and statement.thinkers.first() != animal {
    @impressions.push(:supposed(statement.thought_by(animal), speaker))
  }
}

fn Mind.hear_disowning(edit self, speaker: Giant, fact: Fact) {
  // All that it adds to any picture is that the speaker has no such thought, if it's believed.
  spec is_distrusted = (old @beliefs).has(:liar(:animal(speaker.animal)))
  claim if is_distrusted { identical(self, old self) }
  claim is_distrusted or @impressions == old @impressions + [:ruled_out(speaker, fact)]
  claim every other: Fact {
    other is :liar(_) or @beliefs.about(other) == (old @beliefs).about(other)
  }

  if @beliefs.weigh_disowning(speaker) is not :believed { return }
  lie = fact.affirmed().thought_by(speaker.animal)
  for teller in @who_spread(lie, :animal(speaker.animal)) { @beliefs.call_liar(teller, lie) }
  @impressions.push(:ruled_out(speaker, fact))
}

// Those who were believed when they told this gossip, unless its subject bore them out afterward.
fn Mind.who_spread(self, gossip: Statement, subject: Speaker) -> List<Speaker> {
  var tellers = List<Speaker>()
  for impression in @impressions {
    if impression is :supposed(statement, teller) and statement == gossip {
      if teller == subject { tellers.clear() } else { tellers.push_unique(teller) }
    }
  }

  tellers
}

fn Mind.evidence_about(self, other: Animal) -> List<Impression> {
  @impressions.filter(impression => impression.is_about(other))
}

// The mind that this animal thinks the other one has. Everyone knows the day's temperaments.
fn imagine(other: Animal, day: Day, evidence: [Impression]) -> Mind {
  var picture = Mind.new(other, day)
  for impression in evidence {
    match impression {
      :witnessed(scene) => picture.perceive(scene)
      :supposed(statement, teller) => picture.suppose(statement.inner(), teller)
      :ruled_out(_, fact) => picture.beliefs.give_up(fact)
    }
  }

  picture
}

fn Mind.suppose(edit self, statement: Statement, teller: Speaker) {
  if statement.thinkers.is_empty() {
    @beliefs.hold(statement.fact, statement.is_true, :reported(teller))
  } else {
    @impressions.push(:supposed(statement, teller))
  }
}

pub fn Mind.picture_of(self, other: Animal) -> Mind {
  // A picture is of that animal as it is today, and so is any picture inside it.
  claim result.owner() == other and result.day() == @day()

  if other == @owner() { self } else { imagine(other, @day(), @evidence_about(other)) }
}

// The opinion, for or against, that's held at the end of the statement's chain of thinkers.
pub fn Mind.opinion(self, statement: Statement) -> Belief? {
  [first, ..] = statement.thinkers else return @beliefs.about(statement.fact)
  var picture = @picture_of(first)
  for thinker in statement.thinkers[1..] { picture = picture.picture_of(thinker) }
  picture.beliefs.about(statement.fact)
}

pub fn Mind.believes(self, statement: Statement) -> Bool {
  @opinion(statement) is some(belief) and belief.is_true == statement.is_true
}

pub data Notion { statement: Statement, source: Source }

// Whether the animal worked this out for itself.
pub fn Notion.is_conclusion(self) -> Bool {
  @statement.thinkers.is_empty() and @source.is_conclusion()
}

// All that the animal has come to believe today, about others' minds as far as `depth` deep.
pub fn Mind.notions(self, depth: Size) -> List<Notion> {
  var notions = @beliefs.learned().map(((statement, source)) => Notion { statement, source })
  if depth == 0 { return notions }
  for other in Animal.all {
    if other == @owner() { continue }
    for notion in @picture_of(other).notions(depth - 1) {
      notions.push(Notion { ..notion, statement: notion.statement.thought_by(other) })
    }
  }

  notions
}

// The gossip that it has taken in and still believes, about minds more than `depth` deep.
pub fn Mind.gossip_beyond(self, depth: Size) -> List<Notion> {
  var heard = List<Statement>()
  for impression in @impressions {
    :supposed(statement, teller) = impression else continue
    if statement.thinkers.size > depth and not is_first_hand(teller, statement) {
      heard.push_unique(statement)
    }
  }

  heard.filter_map(statement => {
    held = try @opinion(statement)
    if held.is_true != statement.is_true or held.source is :nature { return none }
    Notion { statement, source: held.source }
  })
}

pub fn Mind.after(self, scene: Scene) -> Mind {
  var later = copy self
  later.perceive(scene)
  later
}

// If the watcher wasn't seen at a scene, and wasn't spoken of there, then an onlooker's picture of
// the watcher's mind is just what it was.
pub proof fn unseen_watcher_is_pictured_as_before(onlooker: Mind, scene: Scene, watcher: Animal) {
  require watcher != onlooker.owner(), not gives_clue_about(scene, watcher)

  claim identical(onlooker.after(scene).picture_of(watcher), onlooker.picture_of(watcher))
}
