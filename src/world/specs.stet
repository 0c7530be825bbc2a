// The terms that the world's claims are written in, and a proof that compares two worlds. Only the
// prover reads this. Keep it apart from the code that it checks, so that a slip there shows up.
part of world

spec fn has_done(chronicle: [Beat], animal: Animal, action: Action) -> Bool {
  chronicle.any(beat => {
    beat is :did(deed, ..) and deed.doer() == animal and deed.urge.action == action
  })
}

spec fn World.is_drinking(self, animal: Animal) -> Bool {
  @cast.position(animal) == Position { place: :waterhole, stance: :free }
}

spec fn World.has_seen_sunset(self, animal: Animal) -> Bool {
  @cast.mind(animal).beliefs.has(:sunset)
}

spec fn remembers_sunset(before: World, after: World) -> Bool {
  every animal: Animal {
    not before.has_seen_sunset(animal) or after.has_seen_sunset(animal)
  }
}

spec fn World.is_rope_noticed(self, place: Place) -> Bool {
  every giant: Giant { @is_seen_with_rope(giant, place) }
}

// If the giant holds the rope there, then all who are with it, hidden or not, have seen it.
spec fn World.is_seen_with_rope(self, giant: Giant, place: Place) -> Bool {
  every animal: Animal {
    if @cast.position(giant.animal) == Position { place, stance: :holding_rope }
        and @cast.position(animal).place == place {
      @cast.mind(animal).beliefs.has_seen(:took_rope(giant), true)
    }
  }
}

// Whether this reach takes in just those who are where the event happens.
spec fn World.is_in_its_place(self, event: Event, reach: Reach) -> Bool {
  match reach {
    :only(listener) => event is :said(:hare, _) and @cast.position(listener).place == @hare_at
    :all_at(place) => match event {
      :said(:hare, _) => place == @hare_at
      :said(:animal(speaker), _) => place == @cast.position(speaker).place
      :disowned(speaker, _) => place == @cast.position(speaker.animal).place
      :sign_made(_, made_at) => place == made_at and place == @hare_at
      :sign_found(sign, left_at) => place == left_at and @signs.has((sign, place))
      :rope_found(giant) => @cast.position(giant.animal)
        == Position { place, stance: :holding_rope }
      :dug(giant) => place is :field and place == @cast.position(giant.animal).place
      :strained(giant) => place == @cast.position(giant.animal).place
      :shown(sight) => sight.thinkers.is_empty() and @can_be_seen(sight.fact, sight.is_true, place)
    }
  }
}

spec fn World.can_be_seen(self, fact: Fact, is_true: Bool, place: Place) -> Bool {
  match (fact, is_true) {
    (:rope_on_stump, true) => place is :field and @is_rope_tied
    (:took_rope(giant), true) => @cast.position(giant.animal)
      == Position { place, stance: :holding_rope }
    // Hare is at the stump as he gives the signal, or else the rope has just come in empty.
    (:hare_on_rope, false) => match @chronicle.last() {
      some(:moved(:pull, _)) => place is :field and place == @hare_at
      some(:tugged(:came_slack(giant))) => place == @cast.position(giant.animal).place
      else => false
    }
    (:sunset, true) => @turn == turns_in_a_day
    else => false
  }
}

// What an animal has the chance to do or say, such as a giant's slipping away, is the same with a
// watcher hidden as with the watcher somewhere else. The watcher's mind needn't be the same.
pub proof fn hidden_watcher_sways_nobody(
  watched: World,
  unwatched: World,
  watcher: Animal,
  animal: Animal,
  topic: Topic,
) {
  require animal != watcher, watched.cast.is_hidden(watcher)
  require unwatched.cast.position(watcher).place != unwatched.cast.position(animal).place
  require identical(watched.cast.mind(animal), unwatched.cast.mind(animal))
  require every other: Animal {
    other == watcher or watched.cast.position(other) == unwatched.cast.position(other)
  }

  claim watched.situation(animal) == unwatched.situation(animal)
  claim watched.daytime_urges(animal) == unwatched.daytime_urges(animal)
  claim watched.remarks(animal, topic) == unwatched.remarks(animal, topic)
}
