// Plays whole days with mischief thrown in, and audits each chronicle against the rules in
// NOTES.md.
import ./chronicle { Beat, Move }
import ./days { random_day }
import ./deeds { Deed }
import ./insight
import ./mind { Event, Mind, Scene }
import ./narrator
import ./playing { type_in }
import ./savanna { Animal, Giant, Place }
import ./statements { Fact, Statement }
import ./world { World }

// Follows a chronicle with no help from World or Cast. It works out from the moves and deeds who
// was where, and gives each animal only the scenes that it was in a position to witness.
type Audit {
  hare_at: Place = :field,
  places: List<Place> = [:forest, :river, :waterhole],
  following: Set<Animal> = Set(),
  hiding: Set<Animal> = Set(),
  minds: List<Mind> = [Mind.new(:elephant), Mind.new(:hippo), Mind.new(:parrot)],
  whispered_to: Animal? = none,
}

fn Audit.release(edit self, animal: Animal, place: Place) {
  @places[Int(animal)] = place
  _ = @following.swap_remove(animal)
  _ = @hiding.swap_remove(animal)
}

fn Audit.follow_move(edit self, move: Move) {
  @whispered_to = none
  match move {
    :go(place) => {
      @hare_at = place
      for animal in copy @following { @places[Int(animal)] = place }
    }
    :whisper(animal, _) | :lead(animal) | :hide(animal) => {
      expect @places[Int(animal)] == @hare_at
      @whispered_to = animal
    }
    :dismiss(animal) => @release(animal, @hare_at)
    else => {}
  }
}

fn Audit.follow_deed(edit self, deed: Deed) {
  doer = deed.doer()
  mind = @minds[Int(doer)]
  expect deed.mind == mind
  for reason in deed.urge.conditions {
    expect mind.believes(reason.statement) == reason.is_believed
  }

  match deed.urge.action {
    :follow_hare(stance) => {
      @release(doer, @hare_at)
      @following.add(doer)
      if stance is :hidden { @hiding.add(doer) }
    }
    :go_home | :take_rope(_) => @release(doer, doer.home)
    :raid(_) | :bolt(_) => @release(doer, :field)
    :fly_to(giant) => @release(doer, giant.animal.home)
    :go_to_drink => @release(doer, :waterhole)
    :say(_, listener, _) => {
      expect @places[Int(listener.animal)] == @places[Int(doer)]
      expect not @hiding.has(doer) and not @hiding.has(listener.animal)
    }
    :heave(_) | :close_the_day(_) => {}
  }
}

fn Audit.place_of(self, event: Event) -> Place? {
  match event {
    :said(:hare, _) | :sign_made(_, _) => @hare_at
    :said(:animal(speaker), _) => @places[Int(speaker)]
    :sign_found(_, place) => place
    :dug(giant) | :strained(giant) => @places[Int(giant.animal)]
    :shown(statement) => match statement.fact {
      :rope_on_stump => Place.field
      :took_rope(giant) => giant.animal.home
      else => none  // The sunset and an empty end of the rope can be seen from several places.
    }
  }
}

fn Audit.follow_scene(edit self, event: Event, witnesses: [Animal]) {
  if event is :said(:hare, _) and @whispered_to is some(listener) {
    expect witnesses == [listener]
  } else if (@place_of(event) else witnesses.first().map(first => @places[Int(first)]))
      is some(place) {
    expect witnesses == Animal.all.filter(animal => @places[Int(animal)] == place)
  }

  scene = Scene { event, company: witnesses.filter(animal => not @hiding.has(animal)) }
  before = copy @minds
  for witness in witnesses { @minds[Int(witness)].perceive(scene) }

  // A secret watcher also knows that the others think no differently of it.
  for watcher in witnesses.filter(animal => @hiding.has(animal)) {
    if event is :said(_, statement) and statement.thinkers.has(watcher) { continue }
    for other in Animal.all.filter(animal => animal != watcher) {
      expect @minds[Int(other)].picture_of(watcher) == before[Int(other)].picture_of(watcher)
      expect @minds[Int(watcher)].picture_of(other).picture_of(watcher)
        == before[Int(watcher)].picture_of(other).picture_of(watcher)
    }
  }
}

fn concerns(statement: Statement, animal: Animal) -> Bool {
  if statement.thinkers is [first, ..] { return first == animal }
  match statement.fact {
    :weak(giant) | :ate_melons(giant) | :took_rope(giant) => giant.animal == animal
    :liar(liar) => liar == :animal(animal)
    else => false
  }
}

// What the narrator says of a listener agrees with what the player could have asked beforehand.
fn Audit.check_telling(self, beat: Beat) {
  :witnessed(:said(speaker, statement), reactions) = beat else return
  told = narrator.narrate([:moved(:wait, []), beat]).join(" ")
  for listener in reactions.map(reaction => reaction.animal) {
    mind = @minds[Int(listener)]
    who = listener.title + if @hiding.has(listener) { ", in hiding," } else { "" }
    agrees = insight.answer(mind, statement).starts_with("Yes.")
    listens = speaker != :animal(listener) and not mind.believes(Fact.liar(speaker).affirmed())
    expect not (agrees and told.contains("{who} knew better."))
    expect told.contains("{who} knew that already.")
      == (agrees and listens and concerns(statement, listener))
  }
}

test "every belief comes from a scene in earshot, and every deed from the beliefs of its moment" (
  seed: u32,
) {
  set_time_limit(120s)
  world = random_day(seed).world
  var audit = Audit {}
  for beat in world.chronicle {
    match beat {
      :moved(move, _) => audit.follow_move(move)
      :did(deed, _) => audit.follow_deed(deed)
      :witnessed(event, reactions) => {
        audit.check_telling(beat)
        audit.follow_scene(event, reactions.map(reaction => reaction.animal))
      }
      else => {}
    }
  }

  for animal in Animal.all {
    expect audit.minds[Int(animal)] == world.cast.mind(animal)
    expect audit.places[Int(animal)] == world.cast.position(animal).place
  }
}

fn count_deeds(world: World, actions: [deeds.Action]) -> Int {
  world.chronicle.count(beat => beat is :did(deed, _) and actions.has(deed.urge.action))
}

test "the giants do all the work, and every day ends with their meeting" (seed: u32) {
  set_time_limit(120s)
  var game = random_day(seed)
  world = game.world
  for giant in Giant.all {
    expect world.work.is_cleared_by(giant) == (count_deeds(world, [:raid(giant), :bolt(giant)]) > 0)
    expect not world.work.is_stump_out or count_deeds(world, [:heave(giant)]) > 0
    expect world.cast.company(:all_at(:waterhole)).has(giant.animal)

    // Nothing is left unsaid about the rope.
    took = Fact.took_rope(giant).affirmed()
    if count_deeds(world, [:take_rope(giant)]) > 0 {
      mind = world.cast.mind(giant.animal)
      expect mind.has_told(giant.rival().animal, took)
        or mind.believes(took.thought_by(giant.rival().animal))
    }
  }

  expect world.chronicle.count(beat => beat is :giants_met(_, _)) == 1
  expect type_in(edit game, "tale").contains("MORAL")
  for animal in Animal.all {
    _ = type_in(edit game, "why {animal.name}; mind {animal.name}; study {animal.name}")
  }

  expect game.world == world
}
