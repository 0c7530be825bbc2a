// The animals' turn: what each has the chance to do or say, and what comes of it.
part of world

fn World.let_animals_act(edit self, were_together: Bool) {
  for animal in Animal.all { _ = @act(animal, @daytime_urges(animal)) }

  if @are_giants_together() and not were_together {
    @chronicle.push(:came_face_to_face(@cast.position(:hippo).place))
  }

  @converse()
}

fn World.are_giants_together(self) -> Bool {
  @situation(:elephant).in_sight.has(:hippo) and not @cast.is_hidden(:elephant)
}

fn World.situation(self, animal: Animal) -> Situation {
  // An animal sees just those who stand openly where it does.
  claim every other: Animal {
    result.in_sight.has(other)
      == (other != animal
        and @cast.position(other).place == @cast.position(animal).place
        and @cast.position(other).stance is not :hidden)
  }

  position = @cast.position(animal)
  in_sight = @cast.company(:all_at(position.place)).filter(other => other != animal)
  Situation { animal, position, in_sight }
}

fn World.daytime_urges(self, animal: Animal) -> List<Urge> {
  motives.daytime(@cast.mind(animal), @situation(animal))
}

fn World.remarks(self, animal: Animal, topic: Topic) -> List<Urge> {
  talk.remarks(@cast.mind(animal), @situation(animal).in_sight, topic)
}

fn World.converse(edit self) {
  for topic in Topic.all { @discuss(topic) }
}

// Animals that are together take turns to speak, until nobody has anything left to say. That time
// comes, since each has only so many remarks and makes none of them twice.
fn World.discuss(edit self, topic: Topic) {
  loop {
    var has_anyone_spoken = false
    for animal in Animal.all {
      if @cast.is_hidden(animal) { continue }
      if @act(animal, @remarks(animal, topic)) { has_anyone_spoken = true }
    }

    if not has_anyone_spoken { return }
  }
}

// Returns whether the animal acted on one of the urges.
fn World.act(edit self, animal: Animal, urges: [Urge]) -> Bool {
  proved require every urge in urges { has_its_own_reasons(animal, urge) }

  deed = deeds.choose(@cast.mind(animal), urges) else return false
  @carry_out(animal, deed)
  true
}

// Every action of an animal's goes through here.
fn World.carry_out(edit self, animal: Animal, deed: Deed) {
  // It's done on the beliefs that this animal holds right now.
  proved require deed.doer() == animal and identical(deed.mind, @cast.mind(animal))
  claim has_done(@chronicle, animal, deed.urge.action)
  claim if deed.urge.action is :go_to_drink { @is_drinking(animal) }
  claim if deed.urge.action is :go_home(home) { @cast.position(animal).place == home }
  claim if deed.urge.action is :go_to_drink | :go_home(_) { remembers_sunset(old self, self) }

  // A deed moves nobody but its doer.
  claim every other: Animal {
    other == animal or @cast.position(other) == (old @cast).position(other)
  }

  if @is_holding_rope(animal) and deed.urge.action is :raid(_) | :bolt(_) {
    @chronicle.push(:dropped_rope(animal))
  }

  @chronicle.push(:did(deed, @turn, @work))
  match deed.urge.action {
    :follow_hare(stance) => @cast.put(animal, @hare_at, stance)
    :go_home(home) => @send(animal, home, :free)
    :raid(giant) => {
      @clear_side(giant)
      @send(animal, :field, :free)
      @show(:dug(giant), :all_at(:field))
    }
    :bolt(giant) => {
      @clear_side(giant)
      @send(animal, :field, :cowering)
    }
    :take_rope(giant) => {
      @cast.put(animal, animal.home, :holding_rope)
      @show(:shown(Fact.took_rope(giant).affirmed()), :all_at(animal.home))
    }
    :heave(_) => {}  // What comes of it depends on the other end.
    :fly_to(giant) => @send(animal, giant.animal.home, :free)
    :go_to_drink => @send(animal, :waterhole, :free)
    :close_the_day(_) => {}
    :say(_, _, statement) => {
      @show(:said(:animal(animal), statement), :all_at(@cast.position(animal).place))
    }
    :disown(giant, fact) => @show(:disowned(giant, fact), :all_at(@cast.position(animal).place))
  }
}

fn World.clear_side(edit self, giant: Giant) {
  proved require has_done(@chronicle, giant.animal, :raid(giant))
    or has_done(@chronicle, giant.animal, :bolt(giant))

  if @work.is_cleared_by(giant) { return }
  @work.clear_side(giant)
  @chronicle.push(:cleared(giant))
}

fn World.send(edit self, animal: Animal, place: Place, stance: Stance) {
  claim @is_rope_noticed(place)

  @cast.put(animal, place, stance)
  @show_sights(place)
}
