// Hints for a player who is stuck.
import ./deeds
import ./english { present }
import ./mind { Scene }
import ./motives
import ./savanna { Animal, Giant }
import ./statements { Fact }
import ./talk
import ./world { World }

const melons = Fact.melons.affirmed()
const may_have_to_undo = "You may have to \"undo\" a few moves."

// On every day, the hint is the first of these that applies.
pub fn hint(world: World) -> Text {
  if world.is_over() {
    return "Type \"undo\" to take back the last move, or \"again\" for a new day."
  }

  if world.work.is_all_done() { return evening_hint(world) }
  if setback(world, :elephant) is some(warning) { return warning }
  if setback(world, :hippo) is some(warning) { return warning }
  if is_stump_urgent(world) { return stump_hint(world) }
  if not world.work.is_cleared_by(:hippo) { return hippo_side_hint(world) }
  if not world.work.is_cleared_by(:elephant) { return elephant_side_hint(world) }
  stump_hint(world)
}

// Whether the stump comes before the thorns. Clearing them would bring a giant to day 2's knot, and
// neither giant can be led about while it holds the rope. Day 1's hints keep to the one order.
fn is_stump_urgent(world: World) -> Bool {
  if world.day is :tug_of_war { return false }
  is_knot_a_danger(world) or Giant.all.any(giant => world.is_holding_rope(giant.animal))
}

fn is_knot_a_danger(world: World) -> Bool { world.day is :knot and not world.work.is_stump_out }

// What has gone wrong with this giant, and has to be put right before the work can go on.
fn setback(world: World, giant: Giant) -> Text? {
  distrust_setback(world, giant)
    else gossip_setback(world, giant)
    else cowering_setback(world, giant)
    else objection_setback(world, giant)
}

// Hare still needs to talk to the giant, and it thinks him a liar.
fn distrust_setback(world: World, giant: Giant) -> Text? {
  animal = giant.animal
  must_listen =
    not world.work.is_cleared_by(giant) or world.cast.position(animal).stance is :cowering
  if not (must_listen and world.cast.mind(animal).believes(motives.hare_lies)) { return none }
  "{animal.title} won't listen while {animal.he} thinks Hare is a liar. {may_have_to_undo}"
}

// Parrot has news that will stop the giant pulling. Day 1's hints don't look so far ahead.
fn gossip_setback(world: World, giant: Giant) -> Text? {
  if world.day is :tug_of_war or world.work.is_stump_out { return none }
  animal = giant.animal

  // Parrot can be kept from the giants for as long as it takes to pull, but not to challenge them.
  is_kept_away = are_both_ends_held(world) and world.is_following(:parrot)
  is_distrusted = world.cast.mind(animal).believes(Fact.liar(:animal(:parrot)).affirmed())
  if is_kept_away or is_distrusted { return none }
  parrot = world.cast.mind(:parrot)
  for urge in talk.gossip(parrot, giant) {
    :say(_, _, news) = urge.action else continue
    if motives.take_rope(giant).conditions.has(deeds.not_believing(news))
        and urge.unmet_by(parrot).is_empty() {
      return "Parrot will tell {animal.title} that {present.say(news)} as soon as she can, and "
        + "then {animal.he} won't pull. {may_have_to_undo}"
    }
  }

  none
}

fn are_both_ends_held(world: World) -> Bool {
  Giant.all.all(giant => world.is_holding_rope(giant.animal))
}

// The giant is in the thorns. If it has seen day 2's knot there, calming it is no help.
fn cowering_setback(world: World, giant: Giant) -> Text? {
  animal = giant.animal
  if world.cast.position(animal).stance is not :cowering or is_knot_a_danger(world) { return none }
  "{animal.title} will stay in the thorns until somebody tells {animal.him} that the lion is gone."
}

// The giant believes something that stops it pulling.
fn objection_setback(world: World, giant: Giant) -> Text? {
  if world.work.is_stump_out { return none }
  animal = giant.animal
  unmet = motives.take_rope(giant).unmet_by(world.cast.mind(animal))
  objection = try unmet.first_where(condition => not condition.is_believed)
  "{animal.title} won't pull while {animal.he} thinks {present.say(objection.statement)}. "
    + may_have_to_undo
}

// Hippo is frightened into clearing her side, unless she won't take the gossip that does it.
fn hippo_side_hint(world: World) -> Text {
  match world.day {
    :wary_hippo => digging_hint(world, :hippo)
    :knot | :bird | :open_secret if feels_watched(world, :hippo, :lion) => {
      "Hippo won't run while she thinks Elephant thinks she thinks there is a lion, for he would "
        + "know why she ran. That is a thought about a thought about a thought, and it can be "
        + "changed without changing what she thinks of the lion. Tell her that Elephant thinks she "
        + "thinks the lion is gone, and mind that he isn't by."
    }
    :tug_of_war | :knot | :bird | :open_secret => {
      "Hippo is the easier. Tell her that there is a lion, and then tell her what Elephant "
        + "thinks about that. \"study hippo\" shows how far you have got."
    }
  }
}

// Day 1 gives the whole trick at once, and the other days a step at a time.
fn elephant_side_hint(world: World) -> Text {
  if world.day is not :tug_of_war { return digging_hint(world, :elephant) }
  "Elephant must see things for himself. Stage rinds where nobody is looking. Then "
    + "hide him, lead Hippo to the rinds while he watches, and dismiss her. (Tracks can do "
    + "it too, if he has overheard her being warned of a lion.)"
}

// Whether the giant thinks its rival knows that it thinks so, and so can't act on the quiet.
fn feels_watched(world: World, giant: Giant, fact: Fact) -> Bool {
  thought = fact.affirmed().thought_by(giant.animal)
  world.cast.mind(giant.animal).believes(thought.thought_by(giant.rival().animal))
}

// The next step toward a raid, going by which of its reasons the giant still lacks.
fn digging_hint(world: World, giant: Giant) -> Text {
  (animal, rival) = (giant.animal, giant.rival().animal)
  mind = world.cast.mind(animal)
  if mind.judge(:hare, melons) is :caught_lying {
    return "{animal.title} has seen that there are no melons, so only a lion will move "
      + "{animal.him} now. {may_have_to_undo}"
  }

  if feels_watched(world, giant, :melons) {
    if world.day is not :wary_hippo { return watched_elephant_hint(world) }
    return "{animal.title} won't dig while {animal.he} thinks {rival.title} thinks {animal.he} "
      + "thinks there are melons, and today neither will take your word about the other. "
      + may_have_to_undo
  }

  if not mind.believes(melons.thought_by(rival)) { return rinds_hint(world, giant) }
  if not mind.believes(melons) {
    if giant is :hippo { return rinds_hint(world, giant) }
    return "{animal.title} thinks {rival.title} knows of melons. Tell {animal.him} that there "
      + "are melons, out of {rival.his} hearing."
  }

  if mind.believes(Fact.lion.affirmed()) {
    return "{animal.title} won't dig with a lion about. Tell {animal.him} that the lion is gone."
  }

  "{animal.title} is ready to dig, but never under {rival.title}'s eye. Part them, and wait."
}

// He won't take Hare's word for it, and would know a lie about his own thoughts if he overheard
// one.
fn watched_elephant_hint(world: World) -> Text {
  idea =
    "Elephant won't dig while he thinks Hippo thinks he thinks there are melons, for she would "
      + "know whom to blame. To change that thought about a thought about a thought, he must "
      + "overhear her being told that he thinks there are none."
  if world.cast.mind(:elephant).believes(melons.opposite()) {
    "{idea} Hide him, and while he listens, tell her that Elephant thinks there are no melons."
  } else {
    "{idea} He would know that for a lie, so first make it true. Tell him that there are no "
      + "melons, out of her hearing."
  }
}

fn rinds_hint(world: World, giant: Giant) -> Text {
  (animal, rival) = (giant.animal, giant.rival().animal)
  opening = "{animal.title} must see things for {animal.him}self."
  hiding = "hide {animal.him}, lead {rival.title} to the rinds"
  watching = "while {animal.he} watches, and dismiss {rival.him}."

  // On day 5 there is hardly time to have each giant overhear a slight as well.
  wants_furrows = world.day is :wary_hippo and not world.work.is_stump_out
  stinging = "to sting {animal.his} pride as well."

  // Rinds that are there already will do, unless they have had their one effect.
  for (sign, place) in world.signs.filter(((sign, _)) => sign is :rinds) {
    watched = Scene { event: :sign_found(sign, place), company: [rival] }
    mind = world.cast.mind(animal).after(watched)
    if not (mind.believes(melons) and mind.believes(melons.thought_by(rival))) { continue }
    is_alone_there =
      world.hare_at == place and Animal.all.all(other => world.cast.position(other).place != place)
    if wants_furrows and is_alone_there and not world.signs.has((:furrows, place)) {
      return "{opening} Stage furrows here too, {stinging} Then {hiding} {place.at} {watching}"
    }

    return "{opening} So {hiding} {place.at} {watching}"
  }

  staging = if world.day is :bird {
    "Parrot would catch you at it in the field, so leave her there, and stage rinds at the "
      + "waterhole."
  } else if wants_furrows {
    "Stage rinds where nobody is looking, and furrows beside them, {stinging}"
  } else {
    "Stage fresh rinds where nobody is looking."
  }

  "{opening} {staging} Then {hiding} {watching}"
}

fn stump_hint(world: World) -> Text {
  step = rope_hint(world)
  if not is_knot_a_danger(world) { return step }
  "{step} A giant that hears of the knot won't pull, so keep all three animals out of the field "
    + "until the stump is out."
}

// The next step toward the tug-of-war.
fn rope_hint(world: World) -> Text {
  // When both must overhear, neither can be given the rope until both have.
  if world.day is :wary_hippo {
    for giant in Giant.all {
      if slight_hint(world, giant) is some(advice) { return advice }
    }
  }

  for giant in Giant.all {
    animal = giant.animal
    if slight_hint(world, giant) is some(advice) { return advice }
    if not world.is_holding_rope(animal) {
      return "Challenge {animal.title} {animal.home.at}, with nobody else there to see."
    }
  }

  will_follow = not world.cast.mind(:parrot).believes(motives.hare_lies)
  if world.day is :bird and will_follow and not world.is_following(:parrot) {
    return "Both ends are held, but Parrot would see the knot and fly off to tell. Hide her "
      + "first, so that she stays with you."
  }

  "Both ends are held. Go to the field, see that the rope is tied, and pull."
}

// None if the giant's pride is stung already.
fn slight_hint(world: World, giant: Giant) -> Text? {
  slight = Fact.weak(giant).affirmed().thought_by(giant.rival().animal)
  if world.cast.mind(giant.animal).believes(slight) { return none }
  match giant {
    :elephant if world.is_holding_rope(:hippo) => {
      "Elephant needs his pride stung, but whoever comes near Hippo now will see the rope. "
        + "You may have to \"undo\" her challenge."
    }
    :elephant => {
      "Elephant needs his pride stung. Have him, or Parrot, overhear you telling Hippo "
        + "that Elephant is weak."
    }
    :hippo if world.day is not :wary_hippo => {
      "Hippo needs her pride stung. Tell her that Elephant thinks she is weak, and mind "
        + "that he doesn't hear you."
    }
    :hippo if world.is_holding_rope(:elephant) => {
      "Hippo needs her pride stung, but she won't take your word, and whoever comes near "
        + "Elephant now will see the rope. You may have to \"undo\" his challenge."
    }
    :hippo => {
      "Hippo needs her pride stung, but she won't take your word. Before you challenge anyone, "
        + "have her, or Parrot, overhear you telling Elephant that Hippo is weak."
    }
  }
}

fn evening_hint(world: World) -> Text {
  match world.cast.position(:parrot).stance {
    :hidden if world.hare_at is :waterhole => "The stage is set. Wait for sunset."
    :hidden => "Parrot is out of the way. But if she hears nothing, who will tell the tale?"
    else => {
      "The work is done, but at sunset the giants will compare notes. What they do next "
        + "depends on whether they think Parrot has heard, which is not the same as whether "
        + "she has."
    }
  }
}
