// Plays whole days with mischief thrown in, and audits each chronicle against the rules in
// NOTES.md.
import ./calendar { Day }
import ./chronicle { Beat, Move, Tug }
import ./days { day_of_calls, random_day }
import ./deeds { Deed }
import ./insight
import ./mind { Event, Mind, Scene }
import ./narrator
import ./playing { type_in }
import ./savanna { Animal, Giant, Place, Sign }
import ./statements { Fact, Statement }
import ./world { World }

// Follows a chronicle with no help from World or Cast. It works out from the moves and deeds alone
// who was where, which scenes must follow and who must witness each.
type Audit {
  hare_at: Place = :field,
  homes: List<Place> = [:forest, :river, :waterhole],
  places: List<Place> = [:forest, :river, :waterhole],
  following: Set<Animal> = Set(),
  hiding: Set<Animal> = Set(),
  minds: List<Mind>,
  signs: List<(Sign, Place)> = [],
  is_rope_tied: Bool = false,
  holding_rope: Set<Animal> = Set(),
  remarks: List<(Event, Giant)> = [],
  heaving: List<Giant> = [],              // At the latest signal.
  due: List<(Event, List<Animal>)> = [],  // The scenes that come next, each with its witnesses.
}

fn Audit.at_dawn(day: Day) -> Audit {
  var audit = Audit { minds: Animal.all.map(animal => Mind.new(animal, day)) }
  match day {
    :tug_of_war | :wary_hippo => {}
    :knot => audit.is_rope_tied = true
    :bird => {
      audit.homes[Int(Animal.parrot)] = :field
      audit.places[Int(Animal.parrot)] = :field
    }
    :open_secret => for sign in [Sign.tracks, :rinds] {
      audit.signs.push((sign, :waterhole))
      audit.due.push((:sign_found(sign, :waterhole), copy Animal.all))
      audit.follow_scene(:sign_found(sign, :waterhole), Animal.all)
    }
  }

  audit
}

fn Audit.animals_at(self, place: Place) -> List<Animal> {
  Animal.all.filter(animal => @places[Int(animal)] == place)
}

fn Audit.foresee(edit self, event: Event, place: Place) { @due.push((event, @animals_at(place))) }

fn Audit.foresee_sights(edit self, place: Place) {
  for (sign, left_at) in copy @signs {
    if left_at == place { @foresee(:sign_found(sign, place), place) }
  }

  if place is :field and @is_rope_tied { @foresee(:shown(Fact.rope_on_stump.affirmed()), :field) }
  for giant in Giant.all {
    if place == giant.animal.home and @holding_rope.has(giant.animal) {
      @foresee(:rope_found(giant), place)
    }
  }
}

fn Audit.foresee_whisper(edit self, listener: Animal, statement: Statement) {
  expect @places[Int(listener)] == @hare_at
  @due.push((:said(:hare, statement), [listener]))
}

fn Audit.release(edit self, animal: Animal, place: Place) {
  @places[Int(animal)] = place
  _ = @following.swap_remove(animal)
  _ = @hiding.swap_remove(animal)
  _ = @holding_rope.swap_remove(animal)
}

fn Audit.arrive(edit self, animal: Animal, place: Place) {
  @release(animal, place)
  @foresee_sights(place)
}

// A giant goes for the thorns unseen by its rival, which it can't do if both are in the field.
fn Audit.slip_away(edit self, giant: Giant) {
  (doer, rival) = (giant.animal, giant.rival().animal)
  here = @places[Int(doer)]
  if @places[Int(rival)] == here and not @hiding.has(rival) {
    expect @hiding.has(doer) and here != :field
  }

  @arrive(doer, :field)
}

fn Audit.speak(edit self, speaker: Animal, listener: Giant, speech: Event) {
  here = @places[Int(speaker)]
  expect @places[Int(listener.animal)] == here
  expect not @hiding.has(speaker) and not @hiding.has(listener.animal)
  expect not @remarks.has((speech, listener))
  @remarks.push((speech, listener))
  @foresee(speech, here)
}

fn Audit.follow_move(edit self, move: Move) {
  match move {
    :go(place) => {
      @hare_at = place
      for animal in copy @following {
        if not @minds[Int(animal)].beliefs.has(:liar(:hare)) { @places[Int(animal)] = place }
      }

      @foresee_sights(place)
    }
    :tell(_, statement) => @foresee(:said(:hare, statement), @hare_at)
    :whisper(animal, statement) => @foresee_whisper(animal, statement)
    :lead(animal) | :hide(animal) => @foresee_whisper(animal, Fact.something_afoot.affirmed())
    :dismiss(animal) => @release(animal, @hare_at)
    :stage(sign) => {
      @signs.push((sign, @hare_at))
      @foresee(:sign_made(sign, @hare_at), @hare_at)
    }
    :challenge(_) => @foresee(:said(:hare, Fact.hare_on_rope.affirmed()), @hare_at)
    :tie => {
      @is_rope_tied = true
      @foresee(:shown(Fact.rope_on_stump.affirmed()), @hare_at)
    }
    :pull => {
      // Whoever is beside Hare can see that he isn't at either end.
      @heaving.clear()
      @foresee(:shown(Fact.hare_on_rope.denied()), @hare_at)
    }
    :wait | :wait_for_sunset => {}
  }
}

fn Audit.follow_deed(edit self, deed: Deed) {
  doer = deed.doer()
  mind = @minds[Int(doer)]
  expect deed.mind == mind
  for reason in deed.urge.conditions {
    expect mind.believes(reason.statement) == reason.is_believed
  }

  here = @places[Int(doer)]
  match deed.urge.action {
    :follow_hare(stance) => {
      expect here == @hare_at
      @release(doer, @hare_at)
      @following.add(doer)
      if stance is :hidden {
        expect @animals_at(here) == [doer]
        @hiding.add(doer)
      }
    }
    :go_home(home) => {
      expect home == @homes[Int(doer)]
      @arrive(doer, home)
    }
    :raid(giant) => {
      @slip_away(giant)
      @foresee(:dug(giant), :field)
    }
    :bolt(giant) => @slip_away(giant)
    :take_rope(giant) => {
      expect here == doer.home and here == @hare_at
      @release(doer, here)
      @holding_rope.add(doer)
      @foresee(:shown(Fact.took_rope(giant).affirmed()), here)
    }
    :heave(giant) => {
      expect here == doer.home and @holding_rope.has(doer)
      @release(doer, here)
      @heaving.push(giant)
    }
    :fly_to(giant) => @arrive(doer, giant.animal.home)
    :go_to_drink => @arrive(doer, :waterhole)
    :say(_, listener, statement) => @speak(doer, listener, :said(:animal(doer), statement))
    :disown(giant, fact) => @speak(doer, giant.rival(), :disowned(giant, fact))
    :close_the_day(_) => {}
  }
}

// A giant only finds the far end empty if nothing at all holds the rope.
fn Audit.follow_tug(edit self, tug: Tug) {
  match tug {
    :stump_came_out => expect @heaving == Giant.all and @is_rope_tied
    :stalemate => expect @heaving == Giant.all and not @is_rope_tied
    :stump_held(giant) => expect @heaving == [giant] and @is_rope_tied
    :came_slack(giant) => expect @heaving == [giant] and not @is_rope_tied
  }

  is_held = @is_rope_tied or @heaving.size == 2
  for giant in copy @heaving {
    felt: Event = if is_held { :strained(giant) } else { :shown(Fact.hare_on_rope.denied()) }
    @foresee(felt, @places[Int(giant.animal)])
  }
}

fn Audit.expect_giants_at(self, place: Place) {
  for giant in Giant.all {
    expect @places[Int(giant.animal)] == place and not @hiding.has(giant.animal)
  }
}

// However they came to be there, and whatever they have been told since.
fn Audit.expect_rope_noticed(self) {
  for giant in Giant.all.filter(giant => @holding_rope.has(giant.animal)) {
    for animal in @animals_at(@places[Int(giant.animal)]) {
      expect @minds[Int(animal)].beliefs.about(:took_rope(giant)) is some(belief)
        and belief.is_true
        and belief.source is :seen
    }
  }
}

fn Audit.follow(edit self, beat: Beat) {
  // No scene is left out. A side of the field is recorded as clear just before the giant arrives.
  if beat is not :witnessed(_, _) | :cleared(_) {
    expect @due == []
    @expect_rope_noticed()
  }

  match beat {
    :moved(move, found) => {
      @follow_move(move)
      if move is :go(place) {
        expect found == @animals_at(place).filter(animal => not @following.has(animal))
      }
    }
    :did(deed, ..) => @follow_deed(deed)
    // All that a giant on the rope can refuse is to heave, and then it lets go.
    :declined(animal, _) => _ = @holding_rope.swap_remove(animal)
    :tugged(tug) => @follow_tug(tug)
    // Each sees the sunset where it stands, with only those who stand there too.
    :sun_set => {
      for place in Place.all { @foresee(:shown(Fact.sunset.affirmed()), place) }
      @homes[Int(Animal.parrot)] = :waterhole
    }
    :came_face_to_face(place) => @expect_giants_at(place)
    :giants_met(hare_is_there, parrot) => {
      @expect_giants_at(:waterhole)
      expect hare_is_there == (@hare_at is :waterhole)
      expect (parrot is not none) == @animals_at(:waterhole).has(:parrot)
      expect parrot is not none or @following.has(:parrot)
      if parrot is some(stance) { expect (stance is :hidden) == @hiding.has(:parrot) }
    }
    :witnessed(event, reactions) => {
      for reaction in reactions { expect reaction.is_hidden == @hiding.has(reaction.animal) }
      @check_telling(beat)
      @follow_scene(event, reactions.map(reaction => reaction.animal))
    }
    else => {}
  }
}

fn Audit.follow_scene(edit self, event: Event, witnesses: [Animal]) {
  expect @due.first() == (event, copy witnesses)
  @due.remove(0)

  scene = Scene { event, company: witnesses.filter(animal => not @hiding.has(animal)) }
  before = copy @minds
  for witness in witnesses { @minds[Int(witness)].perceive(scene) }

  // A secret watcher also knows that the others think no differently of it.
  for watcher in witnesses.filter(animal => @hiding.has(animal)) {
    if event is :said(_, statement) and statement.thinkers.has(watcher) { continue }
    for other in Animal.all.filter(animal => animal != watcher) {
      expect @minds[Int(other)].picture_of(watcher) == before[Int(other)].picture_of(watcher)
      expect @minds[Int(watcher)].picture_of(other).picture_of(watcher)
        == before[Int(watcher)].picture_of(other).picture_of(watcher)
    }
  }
}

fn concerns(statement: Statement, animal: Animal) -> Bool {
  if statement.thinkers is [first, ..] { return first == animal }
  match statement.fact {
    :weak(giant) | :ate_melons(giant) | :took_rope(giant) => giant.animal == animal
    :liar(liar) => liar == :animal(animal)
    else => false
  }
}

// What the narrator says of a listener agrees with what the player could have asked beforehand.
fn Audit.check_telling(self, beat: Beat) {
  :witnessed(:said(speaker, statement), reactions) = beat else return
  told = narrator.narrate([:moved(:wait, []), beat]).join(" ")
  for listener in reactions.map(reaction => reaction.animal) {
    mind = @minds[Int(listener)]
    who = listener.title + if @hiding.has(listener) { ", in hiding," } else { "" }
    agrees = insight.answer(mind, statement).starts_with("Yes.")
    listens = speaker != :animal(listener) and not mind.believes(Fact.liar(speaker).affirmed())
    expect not (agrees and told.contains("{who} knew better."))
    expect told.contains("{who} knew that already.")
      == (agrees and listens and concerns(statement, listener))
  }
}

fn audit_day(world: World) {
  var audit = Audit.at_dawn(world.day)
  for beat in world.chronicle { audit.follow(beat) }

  for animal in Animal.all {
    expect audit.minds[Int(animal)] == world.cast.mind(animal)
    expect audit.places[Int(animal)] == world.cast.position(animal).place
  }
}

test "every belief comes from a scene in earshot, and every deed from the beliefs of its moment" (
  seed: u32,
) {
  set_time_limit(120s)
  audit_day(random_day(seed, each(Day.all)).world)
}

test "whoever is with a giant that holds the rope has seen that it took it" (seed: u32) {
  set_time_limit(120s)
  audit_day(day_of_calls(seed, each(Day.all)).world)
}

fn count_deeds(world: World, actions: [deeds.Action]) -> Int {
  world.chronicle.count(beat => beat is :did(deed, ..) and actions.has(deed.urge.action))
}

test "the giants do all the work, and every day ends with their meeting" (seed: u32) {
  set_time_limit(120s)
  var game = random_day(seed, each(Day.all))
  world = game.world
  for giant in Giant.all {
    expect world.work.is_cleared_by(giant) == (count_deeds(world, [:raid(giant), :bolt(giant)]) > 0)
    expect not world.work.is_stump_out or count_deeds(world, [:heave(giant)]) > 0
    expect world.cast.company(:all_at(:waterhole)).has(giant.animal)

    // Nothing is left unsaid about the rope.
    took = Fact.took_rope(giant).affirmed()
    if count_deeds(world, [:take_rope(giant)]) > 0 {
      mind = world.cast.mind(giant.animal)
      expect mind.has_told(giant.rival().animal, took)
        or mind.believes(took.thought_by(giant.rival().animal))
    }
  }

  expect world.chronicle.count(beat => beat is :giants_met(_, _)) == 1
  expect type_in(edit game, "tale").contains("MORAL")
  for animal in Animal.all {
    _ = type_in(edit game, "why {animal.name}; mind {animal.name}; study {animal.name}")
  }

  expect game.world == world
}
