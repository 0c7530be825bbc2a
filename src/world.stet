// The day as it really goes: Hare makes a move, and then the animals do as their beliefs say.
import ./calendar { Day }
import ./cast { Cast, Position, Reach, Stance }
import ./chronicle { Beat, Ending, Move, Tug, Turn, reaction, turns_in_a_day }
import ./deeds { Action, Deed, Resolve, Urge }
import ./mind { Event }
import ./motives { Situation }
import ./reasons { has_its_own_reasons }
import ./savanna { Animal, Giant, Place, Sign }
import ./statements { Fact }
import ./talk { Topic }
import ./work { Work }

// Why Hare can't make a move.
pub type Obstacle =
  | day_is_over
  | already_there
  | not_here(Animal)
  | already_doing(Animal)
  | not_following(Animal)
  | watched(Animal, by: Animal)
  | cover_taken(by: Animal)
  | already_staged(Sign)
  | busy(Animal)
  | not_at_home(Giant)
  | not_at_the_stump
  | already_tied
  | nobody_on_rope
  | stump_is_out

pub type World {
  pub readonly day: Day,
  pub readonly cast: Cast,
  pub readonly hare_at: Place = :field,
  pub readonly turn: Turn = 0,
  pub readonly work: Work = Work.new(),
  pub readonly is_rope_tied: Bool = false,
  pub readonly signs: List<(Sign, Place)> = [],
  pub readonly chronicle: List<Beat> = [],
}
  // Each animal has the temperament of the day that's being played.
  claim every animal: Animal { @cast.mind(animal).day() == @day }
  // No work is done but by a giant's own deed, and the stump takes both of them.
  claim every giant: Giant {
    if @work.is_cleared_by(giant) {
      has_done(@chronicle, giant.animal, :raid(giant))
        or has_done(@chronicle, giant.animal, :bolt(giant))
    }
  }
  claim every giant: Giant {
    if @work.is_stump_out { has_done(@chronicle, giant.animal, :heave(giant)) }
  }
  // Nothing on record is ever changed.
  claim every method { (old @chronicle).is_prefix_of(@chronicle) }
  // Work that is done stays done.
  claim every method {
    (@work.is_stump_out or not (old @work).is_stump_out) and every giant: Giant {
      @work.is_cleared_by(giant) or not (old @work).is_cleared_by(giant)
    }
  }

spec fn has_done(chronicle: [Beat], animal: Animal, action: Action) -> Bool {
  chronicle.any(beat => {
    beat is :did(deed, _) and deed.doer() == animal and deed.urge.action == action
  })
}

pub fn World.new(day: Day = :tug_of_war) -> World {
  World { day, cast: Cast.new(day), is_rope_tied: day is :knot, signs: day.old_signs() }
}

pub fn World.is_over(self) -> Bool { @turn == turns_in_a_day }

fn World.is_with_hare(self, animal: Animal) -> Bool { @cast.position(animal).place == @hare_at }

pub fn World.is_following(self, animal: Animal) -> Bool {
  @cast.position(animal).stance is :led | :hidden
}

pub fn World.is_holding_rope(self, animal: Animal) -> Bool {
  @cast.position(animal).stance is :holding_rope
}

pub fn World.obstacle(self, move: Move) -> Obstacle? {
  if @is_over() { return :day_is_over }
  match move {
    :go(place) if place == @hare_at => :already_there
    :tell(animal, _) | :whisper(animal, _) if not @is_with_hare(animal) => :not_here(animal)
    :lead(animal) => @obstacle_to_following(animal, :led)
    :hide(animal) => @obstacle_to_following(animal, :hidden) else @obstacle_to_hiding(animal)
    :dismiss(animal) if not @is_following(animal) => :not_following(animal)
    :stage(sign) if @signs.has((sign, @hare_at)) => :already_staged(sign)
    :challenge(_) | :tie | :pull if @work.is_stump_out => :stump_is_out
    :challenge(giant) => @obstacle_to_challenging(giant)
    :tie | :pull if @hare_at != :field => :not_at_the_stump
    :tie if @is_rope_tied => :already_tied
    :pull if not Giant.all.any(giant => @is_holding_rope(giant.animal)) => :nobody_on_rope
    else => none
  }
}

fn World.obstacle_to_following(self, animal: Animal, stance: Stance) -> Obstacle? {
  if not @is_with_hare(animal) { return :not_here(animal) }
  if @cast.position(animal).stance == stance { return :already_doing(animal) }
  if @cast.position(animal).stance is :cowering | :holding_rope { :busy(animal) } else { none }
}

// The rope runs from the forest, over the field, to the river.
fn World.obstacle_to_challenging(self, giant: Giant) -> Obstacle? {
  if not @is_with_hare(giant.animal) { return :not_here(giant.animal) }
  if @hare_at != giant.animal.home { return :not_at_home(giant) }
  if @is_holding_rope(giant.animal) { :already_doing(giant.animal) } else { none }
}

// Anyone who saw an animal hide would know that it was there.
fn World.obstacle_to_hiding(self, animal: Animal) -> Obstacle? {
  other = try Animal.all.first_where(other => other != animal and @is_with_hare(other))
  if @cast.is_hidden(other) { :cover_taken(other) } else { :watched(animal, other) }
}

pub fn World.play(edit self, move: Move) {
  claim fails == ((old self).obstacle(move) is not none)
  claim if fails { identical(self, old self) }

  // Each move brings the sunset nearer, and the last always ends with the giants' meeting.
  claim if succeeds {
    @turn > old @turn and (@is_over() or move is not :wait_for_sunset)
  }

  claim if succeeds and @is_over() {
    World.hold_meeting returned _ and @chronicle.last() is some(:ended(_, _))
  }

  // Every scene goes through show, which has to be given the right place.
  claim never uses Cast.play except [World.show]

  if @obstacle(move) is some(obstacle) { fail obstacle }
  @turn += 1
  were_together = @are_giants_together()
  @make_move(move)
  @let_animals_act(were_together)
  while move is :wait_for_sunset and not @is_over() {
    @turn += 1
    @let_animals_act(@are_giants_together())
  }

  if @is_over() { @end_the_day() }
}

fn World.are_giants_together(self) -> Bool {
  @situation(:elephant).in_sight.has(:hippo) and not @cast.is_hidden(:elephant)
}

fn World.let_animals_act(edit self, were_together: Bool) {
  for animal in Animal.all { _ = @act(animal, @daytime_urges(animal)) }

  if @are_giants_together() and not were_together {
    @chronicle.push(:came_face_to_face(@cast.position(:hippo).place))
  }

  @converse()
}

fn World.end_the_day(edit self) {
  proved require @is_over()

  @chronicle.push(:sun_set)
  for at, place in Place.all {
    invariant every animal: Animal {
      Int(@cast.position(animal).place) >= at or @has_seen_sunset(animal)
    }

    @show(:shown(Fact.sunset.affirmed()), :all_at(place))
  }

  for at, animal in Animal.all {
    invariant every other: Animal { @has_seen_sunset(other) }
    invariant every giant: Giant { Int(giant.animal) >= at or @is_drinking(giant.animal) }

    @heed_sunset(animal)
  }

  @hold_meeting()
  for animal in Animal.all { _ = @act(animal, motives.at_nightfall(animal)) }
  @chronicle.push(:ended(@ending(), Giant.all.map(giant => @cast.mind(giant.animal))))
}

fn World.heed_sunset(edit self, animal: Animal) {
  proved require @has_seen_sunset(animal)
  claim animal is :parrot or @is_drinking(animal)
  claim remembers_sunset(old self, self)
  claim every other: Animal {
    other == animal or @cast.position(other) == (old @cast).position(other)
  }

  _ = @act(animal, motives.at_sunset(@situation(animal)))
}

fn World.hold_meeting(edit self) {
  // Wherever they were, and whatever they were doing, both have come and can see each other.
  proved require every giant: Giant { @is_drinking(giant.animal) }
  claim World.converse returned _

  parrot = @cast.position(:parrot)
  parrot_there = if parrot.place is :waterhole { some(parrot.stance) } else { none }
  @chronicle.push(:giants_met(@hare_at is :waterhole, parrot_there))
  @converse()
}

spec fn World.is_drinking(self, animal: Animal) -> Bool {
  @cast.position(animal) == Position { place: :waterhole, stance: :free }
}

spec fn World.has_seen_sunset(self, animal: Animal) -> Bool {
  @cast.mind(animal).beliefs.has(:sunset)
}

spec fn remembers_sunset(before: World, after: World) -> Bool {
  every animal: Animal {
    not before.has_seen_sunset(animal) or after.has_seen_sunset(animal)
  }
}

fn World.has_anyone(self, resolve: Resolve) -> Bool {
  @chronicle.any(beat => beat is :did(deed, _) and deed.urge.action == :close_the_day(resolve))
}

pub fn World.ending(self) -> Ending {
  require @is_over()

  if not @work.is_all_done() { return :unfinished }
  if @has_anyone(:chase_hare) { return :chased }
  if not @has_anyone(:hush_it_up) { return :unsuspected }
  if @has_anyone(:spread_the_tale) { :legend } else { :hushed_up }
}

fn World.make_move(edit self, move: Move) {
  proved require if move is :whisper(animal, _) | :lead(animal) | :hide(animal) {
    @is_with_hare(animal)
  }

  proved require if move is :pull { @hare_at is :field }
  claim if move is :go(place) { @is_rope_noticed(place) }

  if move is :go(place) { @walk_to(place) }
  found = @cast.company(:all_at(@hare_at)).filter(animal => not @is_following(animal))
  @chronicle.push(:moved(move, found))
  match move {
    :tell(_, statement) => @show(:said(:hare, statement), :all_at(@hare_at))
    :whisper(animal, statement) => @show(:said(:hare, statement), :only(animal))
    :lead(animal) => @invite(animal, :led)
    :hide(animal) => @invite(animal, :hidden)
    :dismiss(animal) => @cast.put(animal, @hare_at, :free)
    :stage(sign) => {
      @signs.push((sign, @hare_at))
      @show(:sign_made(sign, @hare_at), :all_at(@hare_at))
    }
    :challenge(giant) => {
      @show(:said(:hare, Fact.hare_on_rope.affirmed()), :all_at(@hare_at))
      _ = @propose(giant.animal, motives.take_rope(giant))
    }
    :tie => {
      @is_rope_tied = true
      @show(:shown(Fact.rope_on_stump.affirmed()), :all_at(:field))
    }
    :pull => @give_signal()
    // This doesn't depend on who came along, or a hidden follower would leave a trace.
    :go(place) => @show_sights(place)
    :wait | :wait_for_sunset => {}
  }
}

fn World.walk_to(edit self, place: Place) {
  // His followers come with him, but no animal takes a step while it thinks him a liar.
  claim every animal: Animal {
    was = (old @cast).position(animal)
    comes = (old self).is_following(animal)
      and was.place == old @hare_at
      and not @cast.mind(animal).beliefs.has(:liar(:hare))
    @cast.position(animal) == if comes { Position { ..was, place } } else { was }
  }

  for animal in Animal.all {
    if not (@is_following(animal) and @is_with_hare(animal)) { continue }

    // One that has found him out since its last turn stays behind, and leaves in this one.
    if @cast.mind(animal).believes(motives.hare_lies) { continue }
    @cast.put(animal, place, @cast.position(animal).stance)
  }

  @hare_at = place
}

fn World.invite(edit self, animal: Animal, stance: Stance) {
  proved require @is_with_hare(animal)

  @show(:said(:hare, Fact.something_afoot.affirmed()), :only(animal))
  _ = @propose(animal, motives.follow_hare(animal, stance))
}

// Returns whether the animal went along with it.
fn World.propose(edit self, animal: Animal, urge: Urge) -> Bool {
  proved require has_its_own_reasons(animal, urge)
  claim if result { has_done(@chronicle, animal, urge.action) }

  if @act(animal, [urge]) { return true }
  @chronicle.push(:declined(animal, urge.unmet_by(@cast.mind(animal))))
  false
}

fn World.give_signal(edit self) {
  proved require @hare_at is :field and @chronicle.last() is some(:moved(:pull, _))

  @show(:shown(Fact.hare_on_rope.denied()), :all_at(:field))
  var heaving = List<Giant>()
  for at, giant in Giant.all {
    invariant heaving.size <= at and (heaving.size < at or heaving == Giant.all[..at])
    invariant every puller in heaving { has_done(@chronicle, puller.animal, :heave(puller)) }

    invariant every puller in heaving { @cast.position(puller.animal).place == puller.animal.home }

    if not @is_holding_rope(giant.animal) { continue }
    if @propose(giant.animal, motives.heave(giant)) { heaving.push(giant) }
    @cast.put(giant.animal, giant.animal.home, :free)
  }

  tug: Tug = match heaving {
    [] => return
    [alone] => if @is_rope_tied { :stump_held(alone) } else { :came_slack(alone) }
    else => if @is_rope_tied { :stump_came_out } else { :stalemate }
  }

  if tug is :stump_came_out { @work.is_stump_out = true }
  @chronicle.push(:tugged(tug))
  for at, giant in heaving {
    invariant every puller in heaving { @cast.position(puller.animal).place == puller.animal.home }
    invariant at > 0 or (@chronicle.last() is some(:tugged(told)) and told == tug)

    felt: Event = if tug is :came_slack(_) {
      :shown(Fact.hare_on_rope.denied())
    } else {
      :strained(giant)
    }

    @show(felt, :all_at(giant.animal.home))
  }
}

fn World.situation(self, animal: Animal) -> Situation {
  // An animal sees just those who stand openly where it does.
  claim every other: Animal {
    result.in_sight.has(other)
      == (other != animal
        and @cast.position(other).place == @cast.position(animal).place
        and @cast.position(other).stance is not :hidden)
  }

  position = @cast.position(animal)
  in_sight = @cast.company(:all_at(position.place)).filter(other => other != animal)
  Situation { animal, position, in_sight }
}

fn World.daytime_urges(self, animal: Animal) -> List<Urge> {
  motives.daytime(@cast.mind(animal), @situation(animal))
}

fn World.remarks(self, animal: Animal, topic: Topic) -> List<Urge> {
  talk.remarks(@cast.mind(animal), @situation(animal).in_sight, topic)
}

// What an animal has the chance to do or say, such as a giant's slipping away, is the same with a
// watcher hidden as with the watcher somewhere else. The watcher's mind needn't be the same.
pub proof fn hidden_watcher_sways_nobody(
  watched: World,
  unwatched: World,
  watcher: Animal,
  animal: Animal,
  topic: Topic,
) {
  require animal != watcher, watched.cast.is_hidden(watcher)
  require unwatched.cast.position(watcher).place != unwatched.cast.position(animal).place
  require identical(watched.cast.mind(animal), unwatched.cast.mind(animal))
  require every other: Animal {
    other == watcher or watched.cast.position(other) == unwatched.cast.position(other)
  }

  claim watched.situation(animal) == unwatched.situation(animal)
  claim watched.daytime_urges(animal) == unwatched.daytime_urges(animal)
  claim watched.remarks(animal, topic) == unwatched.remarks(animal, topic)
}

fn World.converse(edit self) {
  for topic in Topic.all { @discuss(topic) }
}

// Animals that are together take turns to speak, until nobody has anything left to say. That time
// comes, since each has only so many remarks and makes none of them twice.
fn World.discuss(edit self, topic: Topic) {
  loop {
    var has_anyone_spoken = false
    for animal in Animal.all {
      if @cast.is_hidden(animal) { continue }
      if @act(animal, @remarks(animal, topic)) { has_anyone_spoken = true }
    }

    if not has_anyone_spoken { return }
  }
}

// Returns whether the animal acted on one of the urges.
fn World.act(edit self, animal: Animal, urges: [Urge]) -> Bool {
  proved require every urge in urges { has_its_own_reasons(animal, urge) }

  deed = deeds.choose(@cast.mind(animal), urges) else return false
  @carry_out(animal, deed)
  true
}

// Every action of an animal's goes through here.
fn World.carry_out(edit self, animal: Animal, deed: Deed) {
  // It's done on the beliefs that this animal holds right now.
  proved require deed.doer() == animal and identical(deed.mind, @cast.mind(animal))
  claim has_done(@chronicle, animal, deed.urge.action)
  claim if deed.urge.action is :go_to_drink { @is_drinking(animal) }
  claim if deed.urge.action is :go_home(home) { @cast.position(animal).place == home }
  claim if deed.urge.action is :go_to_drink | :go_home(_) { remembers_sunset(old self, self) }

  // A deed moves nobody but its doer.
  claim every other: Animal {
    other == animal or @cast.position(other) == (old @cast).position(other)
  }

  if @is_holding_rope(animal) and deed.urge.action is :raid(_) | :bolt(_) {
    @chronicle.push(:dropped_rope(animal))
  }

  @chronicle.push(:did(deed, @turn))
  match deed.urge.action {
    :follow_hare(stance) => @cast.put(animal, @hare_at, stance)
    :go_home(home) => @send(animal, home, :free)
    :raid(giant) => {
      @clear_side(giant)
      @send(animal, :field, :free)
      @show(:dug(giant), :all_at(:field))
    }
    :bolt(giant) => {
      @clear_side(giant)
      @send(animal, :field, :cowering)
    }
    :take_rope(giant) => {
      @cast.put(animal, animal.home, :holding_rope)
      @show(:shown(Fact.took_rope(giant).affirmed()), :all_at(animal.home))
    }
    :heave(_) => {}  // What comes of it depends on the other end.
    :fly_to(giant) => @send(animal, giant.animal.home, :free)
    :go_to_drink => @send(animal, :waterhole, :free)
    :close_the_day(_) => {}
    :say(_, _, statement) => {
      @show(:said(:animal(animal), statement), :all_at(@cast.position(animal).place))
    }
    :disown(giant, fact) => @show(:disowned(giant, fact), :all_at(@cast.position(animal).place))
  }
}

fn World.clear_side(edit self, giant: Giant) {
  proved require has_done(@chronicle, giant.animal, :raid(giant))
    or has_done(@chronicle, giant.animal, :bolt(giant))

  if @work.is_cleared_by(giant) { return }
  @work.clear_side(giant)
  @chronicle.push(:cleared(giant))
}

fn World.send(edit self, animal: Animal, place: Place, stance: Stance) {
  claim @is_rope_noticed(place)

  @cast.put(animal, place, stance)
  @show_sights(place)
}

spec fn World.is_rope_noticed(self, place: Place) -> Bool {
  every giant: Giant { @is_seen_with_rope(giant, place) }
}

// If the giant holds the rope there, then all who are with it, hidden or not, have seen it.
spec fn World.is_seen_with_rope(self, giant: Giant, place: Place) -> Bool {
  every animal: Animal {
    if @cast.position(giant.animal) == Position { place, stance: :holding_rope }
        and @cast.position(animal).place == place {
      @cast.mind(animal).beliefs.has_seen(:took_rope(giant), true)
    }
  }
}

// When anyone arrives, all who are there see what there is to see, and see each other see it.
fn World.show_sights(edit self, place: Place) {
  claim remembers_sunset(old self, self)
  claim @is_rope_noticed(place)

  for (sign, left_at) in copy @signs {
    if left_at == place { @show(:sign_found(sign, place), :all_at(place)) }
  }

  if place is :field and @is_rope_tied {
    @show(:shown(Fact.rope_on_stump.affirmed()), :all_at(place))
  }

  for at, giant in Giant.all {
    invariant every other: Giant { Int(other) >= at or @is_seen_with_rope(other, place) }

    if @is_holding_rope(giant.animal) and @cast.position(giant.animal).place == place {
      @show(:rope_found(giant), :all_at(place))
    }
  }
}

// Whether this reach takes in just those who are where the event happens.
spec fn World.is_in_its_place(self, event: Event, reach: Reach) -> Bool {
  match reach {
    :only(listener) => event is :said(:hare, _) and @cast.position(listener).place == @hare_at
    :all_at(place) => match event {
      :said(:hare, _) => place == @hare_at
      :said(:animal(speaker), _) => place == @cast.position(speaker).place
      :disowned(speaker, _) => place == @cast.position(speaker.animal).place
      :sign_made(_, made_at) => place == made_at and place == @hare_at
      :sign_found(sign, left_at) => place == left_at and @signs.has((sign, place))
      :rope_found(giant) => @cast.position(giant.animal)
        == Position { place, stance: :holding_rope }
      :dug(giant) => place is :field and place == @cast.position(giant.animal).place
      :strained(giant) => place == @cast.position(giant.animal).place
      :shown(sight) => sight.thinkers.is_empty() and @can_be_seen(sight.fact, sight.is_true, place)
    }
  }
}

spec fn World.can_be_seen(self, fact: Fact, is_true: Bool, place: Place) -> Bool {
  match (fact, is_true) {
    (:rope_on_stump, true) => place is :field and @is_rope_tied
    (:took_rope(giant), true) => @cast.position(giant.animal)
      == Position { place, stance: :holding_rope }
    // Hare is at the stump as he gives the signal, or else the rope has just come in empty.
    (:hare_on_rope, false) => match @chronicle.last() {
      some(:moved(:pull, _)) => place is :field and place == @hare_at
      some(:tugged(:came_slack(giant))) => place == @cast.position(giant.animal).place
      else => false
    }
    (:sunset, true) => @turn == turns_in_a_day
    else => false
  }
}

// Plays a scene, and records what each witness made of it.
fn World.show(edit self, event: Event, reach: Reach) {
  proved require @is_in_its_place(event, reach)
  claim every animal: Animal { @cast.position(animal) == (old @cast).position(animal) }
  claim every animal: Animal {
    if event == :shown(Fact.sunset.affirmed()) and @cast.is_reached(animal, reach) {
      @has_seen_sunset(animal)
    }
  }

  claim event is :said(_, _) or remembers_sunset(old self, self)
  claim every giant: Giant {
    if event is :rope_found(holder) and reach is :all_at(place) {
      @is_seen_with_rope(giant, place)
        or (giant != holder and not (old self).is_seen_with_rope(giant, place))
    }
  }

  before = copy @cast
  @cast.play(event, reach)
  reactions = Animal.all.filter(animal => before.is_reached(animal, reach)).map(animal => {
    reaction(event, before.mind(animal), @cast.mind(animal), before.is_hidden(animal))
  })

  @chronicle.push(:witnessed(event, reactions))
}
