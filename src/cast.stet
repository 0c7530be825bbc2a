// Where the animals are, and so who sees and hears each scene. The minds are private to this
// module, so nothing else can put a thought in one.
import ./calendar { Day }
import ./mind { Event, Mind, Scene }
import ./savanna { Animal, Place }

pub type Stance =
  | free
  | led       // Walks openly with Hare.
  | hidden    // Creeps after Hare, unseen by the others.
  | cowering  // In the thorns, where no lion will follow.
  | holding_rope

pub data Position { place: Place, stance: Stance }

// How far a scene carries. A whisper reaches one animal, and nobody else notices it.
pub type Reach = all_at(Place) | only(Animal)

pub type Cast { minds: [Mind; 3], positions: [Position; 3] }
  // Each animal keeps its own mind.
  claim every animal: Animal { @minds[Int(animal)].owner() == animal }
  // Only a scene changes a mind.
  claim every method except [play] { identical(@minds, old @minds) }

pub fn Cast.new(day: Day) -> Cast {
  Cast {
    minds: [at_dawn(:elephant, day), at_dawn(:hippo, day), at_dawn(:parrot, day)],
    positions: [at_home(:elephant, day), at_home(:hippo, day), at_home(:parrot, day)],
  }
}

// Since everyone was seen to be there, the old signs are in each picture of a mind too.
fn at_dawn(animal: Animal, day: Day) -> Mind {
  var mind = Mind.new(animal, day)
  for (sign, place) in day.old_signs() {
    mind.perceive(Scene { event: :sign_found(sign, place), company: copy Animal.all })
  }

  mind
}

fn at_home(animal: Animal, day: Day) -> Position {
  Position { place: day.home_of(animal), stance: :free }
}

pub fn Cast.mind(self, animal: Animal) -> read Mind { @minds[Int(animal)] }

pub fn Cast.position(self, animal: Animal) -> Position { @positions[Int(animal)] }

pub fn Cast.put(edit self, animal: Animal, place: Place, stance: Stance) {
  @positions[Int(animal)] = Position { place, stance }
}

pub fn Cast.is_hidden(self, animal: Animal) -> Bool { @position(animal).stance is :hidden }

pub fn Cast.is_reached(self, animal: Animal, reach: Reach) -> Bool {
  match reach {
    :all_at(place) => @position(animal).place == place
    :only(listener) => animal == listener
  }
}

// Those who can be seen to be within reach.
pub fn Cast.company(self, reach: Reach) -> List<Animal> {
  Animal.all.filter(animal => @is_reached(animal, reach) and not @is_hidden(animal))
}

pub fn Cast.scene(self, event: Event, reach: Reach) -> Scene {
  // Nobody sees a hidden watcher, or one who isn't there, and everyone else is seen.
  claim every animal: Animal {
    result.company.has(animal) == (@is_reached(animal, reach) and not @is_hidden(animal))
  }

  Scene { event, company: @company(reach) }
}

pub fn Cast.play(edit self, event: Event, reach: Reach) {
  // An animal that's somewhere else learns nothing, and nor does one that isn't whispered to.
  claim every animal: Animal {
    is_out_of_earshot = match reach {
      :all_at(place) => (old self).position(animal).place != place
      :only(listener) => animal != listener
    }

    if is_out_of_earshot {
      identical(@mind(animal), (old self).mind(animal))
    } else {
      // What the others learn depends on nothing but the scene and their own minds.
      identical(@mind(animal), (old self).mind(animal).after((old self).scene(event, reach)))
    }
  }

  scene = @scene(event, reach)
  for animal in Animal.all {
    if @is_reached(animal, reach) { @minds[Int(animal)] = @minds[Int(animal)].after(scene) }
  }
}

// Plays a scene twice, once with a watcher hidden there and once with the watcher somewhere else.
// The other animals' minds come out just the same, with all their pictures of the watcher.
pub fn watching_in_secret_leaves_no_trace(
  cast: Cast,
  event: Event,
  watcher: Animal,
  place: Place,
  elsewhere: Position,
) -> ProofOnly<Bool> {
  require elsewhere.place != place
  claim result

  var watched = copy cast, unwatched = copy cast
  watched.put(watcher, place, :hidden)
  unwatched.put(watcher, elsewhere.place, elsewhere.stance)
  watched.play(event, :all_at(place))
  unwatched.play(event, :all_at(place))
  proof_only(
    every other: Animal {
      other == watcher or identical(watched.mind(other), unwatched.mind(other))
    }
  )
}
