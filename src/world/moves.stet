// Hare's moves, once nothing stands in their way.
part of world

fn World.make_move(edit self, move: Move) {
  proved require if move is :whisper(animal, _) | :lead(animal) | :hide(animal) {
    @is_with_hare(animal)
  }

  proved require if move is :pull { @hare_at is :field }
  claim if move is :go(place) { @is_rope_noticed(place) }

  if move is :go(place) { @walk_to(place) }
  found = @cast.company(:all_at(@hare_at)).filter(animal => not @is_following(animal))
  @chronicle.push(:moved(move, found))
  match move {
    :tell(_, statement) => @show(:said(:hare, statement), :all_at(@hare_at))
    :whisper(animal, statement) => @show(:said(:hare, statement), :only(animal))
    :lead(animal) => @invite(animal, :led)
    :hide(animal) => @invite(animal, :hidden)
    :dismiss(animal) => @cast.put(animal, @hare_at, :free)
    :stage(sign) => {
      @signs.push((sign, @hare_at))
      @show(:sign_made(sign, @hare_at), :all_at(@hare_at))
    }
    :challenge(giant) => {
      @show(:said(:hare, Fact.hare_on_rope.affirmed()), :all_at(@hare_at))
      _ = @propose(giant.animal, motives.take_rope(giant))
    }
    :tie => {
      @is_rope_tied = true
      @show(:shown(Fact.rope_on_stump.affirmed()), :all_at(:field))
    }
    :pull => @give_signal()
    // This doesn't depend on who came along, or a hidden follower would leave a trace.
    :go(place) => @show_sights(place)
    :wait | :wait_for_sunset => {}
  }
}

fn World.walk_to(edit self, place: Place) {
  // His followers come with him, but no animal takes a step while it thinks him a liar.
  claim every animal: Animal {
    was = (old @cast).position(animal)
    comes = (old self).is_following(animal)
      and was.place == old @hare_at
      and not @cast.mind(animal).beliefs.has(:liar(:hare))
    @cast.position(animal) == if comes { Position { ..was, place } } else { was }
  }

  for animal in Animal.all {
    if not (@is_following(animal) and @is_with_hare(animal)) { continue }

    // One that has found him out since its last turn stays behind, and leaves in this one.
    if @cast.mind(animal).believes(motives.hare_lies) { continue }
    @cast.put(animal, place, @cast.position(animal).stance)
  }

  @hare_at = place
}

fn World.invite(edit self, animal: Animal, stance: Stance) {
  proved require @is_with_hare(animal)

  @show(:said(:hare, Fact.something_afoot.affirmed()), :only(animal))
  _ = @propose(animal, motives.follow_hare(animal, stance))
}

// Returns whether the animal went along with it.
fn World.propose(edit self, animal: Animal, urge: Urge) -> Bool {
  proved require has_its_own_reasons(animal, urge)
  claim if result { has_done(@chronicle, animal, urge.action) }

  if @act(animal, [urge]) { return true }
  @chronicle.push(:declined(animal, urge.unmet_by(@cast.mind(animal))))
  false
}
