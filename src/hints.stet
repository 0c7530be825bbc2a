// Hints for a player who is stuck.
import ./deeds
import ./english { present }
import ./mind { Scene }
import ./motives
import ./savanna { Animal, Giant }
import ./statements { Fact }
import ./talk
import ./world { World }

pub fn hint(world: World) -> Text {
  if world.is_over() {
    return "Type \"undo\" to take back the last move, or \"again\" for a new day."
  }

  if world.work.is_all_done() { return evening_hint(world) }
  for giant in Giant.all {
    if distrust_hint(world, giant) is some(advice) { return advice }
    if later_setback(world, giant) is some(advice) { return advice }
    if setback(world, giant) is some(advice) { return advice }
  }

  if later_hint(world) is some(advice) { return advice }
  if not world.work.is_cleared_by(:hippo) {
    return "Hippo is the easier. Tell her that there is a lion, and then tell her what Elephant "
      + "thinks about that. \"study hippo\" shows how far you have got."
  }

  if not world.work.is_cleared_by(:elephant) {
    return "Elephant must see things for himself. Stage rinds where nobody is looking. Then "
      + "hide him, lead Hippo to the rinds while he watches, and dismiss her. (Tracks can do "
      + "it too, if he has overheard her being warned of a lion.)"
  }

  rope_hint(world)
}

const melons = Fact.melons.affirmed()
const undo_hint = "You may have to \"undo\" a few moves."

// Where the way through days 2 to 5 parts from the way through day 1.
fn later_hint(world: World) -> Text? {
  if world.day is :tug_of_war { return none }
  if is_knot_a_danger(world) {
    return "{rope_hint(world)} A giant that hears of the knot won't pull, so keep all three "
      + "animals out of the field until the stump is out."
  }

  // Neither giant can be led about while it holds the rope.
  if Giant.all.any(giant => world.is_holding_rope(giant.animal)) { return rope_hint(world) }
  if not world.work.is_cleared_by(:hippo) { return hippo_hint(world) }
  if not world.work.is_cleared_by(:elephant) { return digging_hint(world, :elephant) }
  none
}

// Whether the giant thinks its rival knows that it thinks so, and so can't act on the quiet.
fn feels_watched(world: World, giant: Giant, fact: Fact) -> Bool {
  thought = fact.affirmed().thought_by(giant.animal)
  world.cast.mind(giant.animal).believes(thought.thought_by(giant.rival().animal))
}

fn hippo_hint(world: World) -> Text? {
  if world.day is :wary_hippo { return digging_hint(world, :hippo) }
  if not feels_watched(world, :hippo, :lion) { return none }
  "Hippo won't run while she thinks Elephant thinks she thinks there is a lion, for he would "
    + "know why she ran. That is a thought about a thought about a thought, and it can be "
    + "changed without changing what she thinks of the lion. Tell her that Elephant thinks she "
    + "thinks the lion is gone, and mind that he isn't by."
}

// He won't take Hare's word for it, and would know a lie about his own thoughts if he overheard
// one.
fn watched_elephant_hint(world: World) -> Text {
  idea =
    "Elephant won't dig while he thinks Hippo thinks he thinks there are melons, for she would "
      + "know whom to blame. To change that thought about a thought about a thought, he must "
      + "overhear her being told that he thinks there are none."
  if world.cast.mind(:elephant).believes(melons.opposite()) {
    "{idea} Hide him, and while he listens, tell her that Elephant thinks there are no melons."
  } else {
    "{idea} He would know that for a lie, so first make it true. Tell him that there are no "
      + "melons, out of her hearing."
  }
}

// The next step toward a raid, going by which of its reasons the giant still lacks.
fn digging_hint(world: World, giant: Giant) -> Text {
  (animal, rival) = (giant.animal, giant.rival().animal)
  mind = world.cast.mind(animal)
  if mind.judge(:hare, melons) is :caught_lying {
    return "{animal.title} has seen that there are no melons, so only a lion will move "
      + "{animal.him} now. {undo_hint}"
  }

  if feels_watched(world, giant, :melons) {
    if world.day is not :wary_hippo { return watched_elephant_hint(world) }
    return "{animal.title} won't dig while {animal.he} thinks {rival.title} thinks {animal.he} "
      + "thinks there are melons, and today neither will take your word about the other. "
      + undo_hint
  }

  if not mind.believes(melons.thought_by(rival)) { return rinds_hint(world, giant) }
  if not mind.believes(melons) {
    if giant is :hippo { return rinds_hint(world, giant) }
    return "{animal.title} thinks {rival.title} knows of melons. Tell {animal.him} that there "
      + "are melons, out of {rival.his} hearing."
  }

  if mind.believes(Fact.lion.affirmed()) {
    return "{animal.title} won't dig with a lion about. Tell {animal.him} that the lion is gone."
  }

  "{animal.title} is ready to dig, but never under {rival.title}'s eye. Part them, and wait."
}

fn rinds_hint(world: World, giant: Giant) -> Text {
  (animal, rival) = (giant.animal, giant.rival().animal)
  opening = "{animal.title} must see things for {animal.him}self."
  hiding = "hide {animal.him}, lead {rival.title} to the rinds"
  watching = "while {animal.he} watches, and dismiss {rival.him}."

  // On day 5 there is hardly time to have each giant overhear a slight as well.
  wants_furrows = world.day is :wary_hippo and not world.work.is_stump_out
  stinging = "to sting {animal.his} pride as well."

  // Rinds that are there already will do, unless they have had their one effect.
  for (sign, place) in world.signs.filter(((sign, _)) => sign is :rinds) {
    watched = Scene { event: :sign_found(sign, place), company: [rival] }
    mind = world.cast.mind(animal).after(watched)
    if not (mind.believes(melons) and mind.believes(melons.thought_by(rival))) { continue }
    is_alone_there =
      world.hare_at == place and Animal.all.all(other => world.cast.position(other).place != place)
    if wants_furrows and is_alone_there and not world.signs.has((:furrows, place)) {
      return "{opening} Stage furrows here too, {stinging} Then {hiding} {place.at} {watching}"
    }

    return "{opening} So {hiding} {place.at} {watching}"
  }

  staging = if world.day is :bird {
    "Parrot would catch you at it in the field, so leave her there, and stage rinds at the "
      + "waterhole."
  } else if wants_furrows {
    "Stage rinds where nobody is looking, and furrows beside them, {stinging}"
  } else {
    "Stage fresh rinds where nobody is looking."
  }

  "{opening} {staging} Then {hiding} {watching}"
}

fn is_knot_a_danger(world: World) -> Bool { world.day is :knot and not world.work.is_stump_out }

fn are_both_ends_held(world: World) -> Bool {
  Giant.all.all(giant => world.is_holding_rope(giant.animal))
}

// None unless Hare still needs to talk to the giant, and it thinks him a liar.
fn distrust_hint(world: World, giant: Giant) -> Text? {
  animal = giant.animal
  must_listen =
    not world.work.is_cleared_by(giant) or world.cast.position(animal).stance is :cowering
  if not (must_listen and world.cast.mind(animal).believes(motives.hare_lies)) { return none }
  "{animal.title} won't listen while {animal.he} thinks Hare is a liar. {undo_hint}"
}

fn later_setback(world: World, giant: Giant) -> Text? {
  if world.day is :tug_of_war { return none }
  animal = giant.animal
  mind = world.cast.mind(animal)

  // Parrot can be kept from the giants for as long as it takes to pull, but not to challenge them.
  is_kept_away = are_both_ends_held(world) and world.is_following(:parrot)
  is_distrusted = mind.believes(Fact.liar(:animal(:parrot)).affirmed())
  if world.work.is_stump_out or is_kept_away or is_distrusted { return none }
  parrot = world.cast.mind(:parrot)
  for urge in talk.gossip(parrot, giant) {
    :say(_, _, news) = urge.action else continue
    if motives.take_rope(giant).conditions.has(deeds.not_believing(news))
        and urge.unmet_by(parrot).is_empty() {
      return "Parrot will tell {animal.title} that {present.say(news)} as soon as she can, and "
        + "then {animal.he} won't pull. {undo_hint}"
    }
  }

  none
}

fn setback(world: World, giant: Giant) -> Text? {
  animal = giant.animal
  mind = world.cast.mind(animal)
  if world.cast.position(animal).stance is :cowering and not is_knot_a_danger(world) {
    return "{animal.title} will stay in the thorns until somebody tells {animal.him} that the "
      + "lion is gone."
  }

  if world.work.is_stump_out { return none }
  objection =
    try motives.take_rope(giant).unmet_by(mind).first_where(unmet => not unmet.is_believed)
  "{animal.title} won't pull while {animal.he} thinks "
    + "{present.say(objection.statement)}. {undo_hint}"
}

// None if the giant's pride is stung already.
fn slight_hint(world: World, giant: Giant) -> Text? {
  slight = Fact.weak(giant).affirmed().thought_by(giant.rival().animal)
  if world.cast.mind(giant.animal).believes(slight) { return none }
  match giant {
    :elephant if world.is_holding_rope(:hippo) => {
      "Elephant needs his pride stung, but whoever comes near Hippo now will see the rope. "
        + "You may have to \"undo\" her challenge."
    }
    :elephant => {
      "Elephant needs his pride stung. Have him, or Parrot, overhear you telling Hippo "
        + "that Elephant is weak."
    }
    :hippo if world.day is not :wary_hippo => {
      "Hippo needs her pride stung. Tell her that Elephant thinks she is weak, and mind "
        + "that he doesn't hear you."
    }
    :hippo if world.is_holding_rope(:elephant) => {
      "Hippo needs her pride stung, but she won't take your word, and whoever comes near "
        + "Elephant now will see the rope. You may have to \"undo\" his challenge."
    }
    :hippo => {
      "Hippo needs her pride stung, but she won't take your word. Before you challenge anyone, "
        + "have her, or Parrot, overhear you telling Elephant that Hippo is weak."
    }
  }
}

fn rope_hint(world: World) -> Text {
  // When both must overhear, neither can be given the rope until both have.
  if world.day is :wary_hippo {
    for giant in Giant.all {
      if slight_hint(world, giant) is some(advice) { return advice }
    }
  }

  for giant in Giant.all {
    animal = giant.animal
    if slight_hint(world, giant) is some(advice) { return advice }
    if not world.is_holding_rope(animal) {
      return "Challenge {animal.title} {animal.home.at}, with nobody else there to see."
    }
  }

  will_follow = not world.cast.mind(:parrot).believes(motives.hare_lies)
  if world.day is :bird and will_follow and not world.is_following(:parrot) {
    return "Both ends are held, but Parrot would see the knot and fly off to tell. Hide her "
      + "first, so that she stays with you."
  }

  "Both ends are held. Go to the field, see that the rope is tied, and pull."
}

fn evening_hint(world: World) -> Text {
  match world.cast.position(:parrot).stance {
    :hidden if world.hare_at is :waterhole => "The stage is set. Wait for sunset."
    :hidden => "Parrot is out of the way. But if she hears nothing, who will tell the tale?"
    else => {
      "The work is done, but at sunset the giants will compare notes. What they do next "
        + "depends on whether they think Parrot has heard, which is not the same as whether "
        + "she has."
    }
  }
}
