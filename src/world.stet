// The day as it really goes: Hare makes a move, and then the animals do as their beliefs say.
part world/obstacles, world/moves, world/tug, world/animals, world/sunset, world/specs

import ./calendar { Day }
import ./cast { Cast, Position, Reach, Stance }
import ./chronicle { Beat, Ending, Move, Tug, Turn, reaction, turns_in_a_day }
import ./deeds { Action, Deed, Resolve, Urge }
import ./mind { Event }
import ./motives { Situation }
import ./reasons { has_its_own_reasons }
import ./savanna { Animal, Giant, Place, Sign }
import ./statements { Fact }
import ./talk { Topic }
import ./work { Work }

pub type World {
  pub readonly day: Day,
  pub readonly cast: Cast,
  pub readonly hare_at: Place = :field,
  pub readonly turn: Turn = 0,
  pub readonly work: Work = Work.new(),
  pub readonly is_rope_tied: Bool = false,
  pub readonly signs: List<(Sign, Place)> = [],
  pub readonly chronicle: List<Beat> = [],
}
  // Each animal has the temperament of the day that's being played.
  claim every animal: Animal { @cast.mind(animal).day() == @day }
  // No work is done but by a giant's own deed, and the stump takes both of them.
  claim every giant: Giant {
    if @work.is_cleared_by(giant) {
      has_done(@chronicle, giant.animal, :raid(giant))
        or has_done(@chronicle, giant.animal, :bolt(giant))
    }
  }
  claim every giant: Giant {
    if @work.is_stump_out { has_done(@chronicle, giant.animal, :heave(giant)) }
  }
  // Nothing on record is ever changed.
  claim every method { (old @chronicle).is_prefix_of(@chronicle) }
  // Work that is done stays done.
  claim every method {
    (@work.is_stump_out or not (old @work).is_stump_out) and every giant: Giant {
      @work.is_cleared_by(giant) or not (old @work).is_cleared_by(giant)
    }
  }

pub fn World.new(day: Day) -> World {
  World { day, cast: Cast.new(day), is_rope_tied: day is :knot, signs: day.old_signs() }
}

pub fn World.is_over(self) -> Bool { @turn == turns_in_a_day }

fn World.is_with_hare(self, animal: Animal) -> Bool { @cast.position(animal).place == @hare_at }

pub fn World.is_following(self, animal: Animal) -> Bool {
  @cast.position(animal).stance is :led | :hidden
}

pub fn World.is_holding_rope(self, animal: Animal) -> Bool {
  @cast.position(animal).stance is :holding_rope
}

pub fn World.play(edit self, move: Move) {
  claim fails == ((old self).obstacle(move) is not none)
  claim if fails { identical(self, old self) }

  // Each move brings the sunset nearer, and the last always ends with the giants' meeting.
  claim if succeeds {
    @turn > old @turn and (@is_over() or move is not :wait_for_sunset)
  }

  claim if succeeds and @is_over() {
    World.hold_meeting returned _ and @chronicle.last() is some(:ended(_, _))
  }

  // Every scene goes through show, which has to be given the right place.
  claim never uses Cast.play except [World.show]

  if @obstacle(move) is some(obstacle) { fail obstacle }
  @turn += 1
  were_together = @are_giants_together()
  @make_move(move)
  @let_animals_act(were_together)
  while move is :wait_for_sunset and not @is_over() {
    @turn += 1
    @let_animals_act(@are_giants_together())
  }

  if @is_over() { @end_the_day() }
}

// When anyone arrives, all who are there see what there is to see, and see each other see it.
fn World.show_sights(edit self, place: Place) {
  claim remembers_sunset(old self, self)
  claim @is_rope_noticed(place)

  for (sign, left_at) in copy @signs {
    if left_at == place { @show(:sign_found(sign, place), :all_at(place)) }
  }

  if place is :field and @is_rope_tied {
    @show(:shown(Fact.rope_on_stump.affirmed()), :all_at(place))
  }

  for at, giant in Giant.all {
    invariant every other: Giant { Int(other) >= at or @is_seen_with_rope(other, place) }

    if @is_holding_rope(giant.animal) and @cast.position(giant.animal).place == place {
      @show(:rope_found(giant), :all_at(place))
    }
  }
}

// Plays a scene, and records what each witness made of it.
fn World.show(edit self, event: Event, reach: Reach) {
  proved require @is_in_its_place(event, reach)
  claim every animal: Animal { @cast.position(animal) == (old @cast).position(animal) }
  claim every animal: Animal {
    if event == :shown(Fact.sunset.affirmed()) and @cast.is_reached(animal, reach) {
      @has_seen_sunset(animal)
    }
  }

  claim event is :said(_, _) or remembers_sunset(old self, self)
  claim every giant: Giant {
    if event is :rope_found(holder) and reach is :all_at(place) {
      @is_seen_with_rope(giant, place)
        or (giant != holder and not (old self).is_seen_with_rope(giant, place))
    }
  }

  before = copy @cast
  @cast.play(event, reach)
  reactions = Animal.all.filter(animal => before.is_reached(animal, reach)).map(animal => {
    reaction(event, before.mind(animal), @cast.mind(animal), before.is_hidden(animal))
  })

  @chronicle.push(:witnessed(event, reactions))
}
