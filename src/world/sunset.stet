// The end of the day: the giants' meeting, and the ending that it leads to.
part of world

fn World.end_the_day(edit self) {
  proved require @is_over()

  @chronicle.push(:sun_set)
  for at, place in Place.all {
    invariant every animal: Animal {
      Int(@cast.position(animal).place) >= at or @has_seen_sunset(animal)
    }

    @show(:shown(Fact.sunset.affirmed()), :all_at(place))
  }

  for at, animal in Animal.all {
    invariant every other: Animal { @has_seen_sunset(other) }
    invariant every giant: Giant { Int(giant.animal) >= at or @is_drinking(giant.animal) }

    @heed_sunset(animal)
  }

  @hold_meeting()
  for animal in Animal.all { _ = @act(animal, motives.at_nightfall(animal)) }
  @chronicle.push(:ended(@ending(), Giant.all.map(giant => @cast.mind(giant.animal))))
}

fn World.heed_sunset(edit self, animal: Animal) {
  proved require @has_seen_sunset(animal)
  claim animal is :parrot or @is_drinking(animal)
  claim remembers_sunset(old self, self)
  claim every other: Animal {
    other == animal or @cast.position(other) == (old @cast).position(other)
  }

  _ = @act(animal, motives.at_sunset(@situation(animal)))
}

fn World.hold_meeting(edit self) {
  // Wherever they were, and whatever they were doing, both have come and can see each other.
  proved require every giant: Giant { @is_drinking(giant.animal) }
  claim World.converse returned _

  parrot = @cast.position(:parrot)
  parrot_there = if parrot.place is :waterhole { some(parrot.stance) } else { none }
  @chronicle.push(:giants_met(@hare_at is :waterhole, parrot_there))
  @converse()
}

pub fn World.ending(self) -> Ending {
  require @is_over()

  if not @work.is_all_done() { return :unfinished }
  if @has_anyone(:chase_hare) { return :chased }
  if not @has_anyone(:hush_it_up) { return :unsuspected }
  if @has_anyone(:spread_the_tale) { :legend } else { :hushed_up }
}

fn World.has_anyone(self, resolve: Resolve) -> Bool {
  @chronicle.any(beat => beat is :did(deed, ..) and deed.urge.action == :close_the_day(resolve))
}
