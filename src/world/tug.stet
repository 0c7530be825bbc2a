// The tug-of-war, from Hare's signal to what each giant feels on the rope.
part of world

fn World.give_signal(edit self) {
  proved require @hare_at is :field and @chronicle.last() is some(:moved(:pull, _))

  @show(:shown(Fact.hare_on_rope.denied()), :all_at(:field))
  var heaving = List<Giant>()
  for at, giant in Giant.all {
    invariant heaving.size <= at and (heaving.size < at or heaving == Giant.all[..at])
    invariant every puller in heaving { has_done(@chronicle, puller.animal, :heave(puller)) }

    invariant every puller in heaving { @cast.position(puller.animal).place == puller.animal.home }

    if not @is_holding_rope(giant.animal) { continue }
    if @propose(giant.animal, motives.heave(giant)) { heaving.push(giant) }
    @cast.put(giant.animal, giant.animal.home, :free)
  }

  tug: Tug = match heaving {
    [] => return
    [alone] => if @is_rope_tied { :stump_held(alone) } else { :came_slack(alone) }
    else => if @is_rope_tied { :stump_came_out } else { :stalemate }
  }

  if tug is :stump_came_out { @work.is_stump_out = true }
  @chronicle.push(:tugged(tug))
  for at, giant in heaving {
    invariant every puller in heaving { @cast.position(puller.animal).place == puller.animal.home }
    invariant at > 0 or (@chronicle.last() is some(:tugged(told)) and told == tug)

    felt: Event = if tug is :came_slack(_) {
      :shown(Fact.hare_on_rope.denied())
    } else {
      :strained(giant)
    }

    @show(felt, :all_at(giant.animal.home))
  }
}
