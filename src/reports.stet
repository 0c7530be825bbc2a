// Answers the player's questions, in the present tense and from outside the story.
import ./calendar { Day }
import ./chronicle { Turn, turns_in_a_day }
import ./english { capitalized }
import ./insight
import ./savanna { Animal, Giant }
import ./world { Obstacle, World }

const minutes_in_a_turn = 20

// The sun rises at six and sets at six.
pub fn clock(turn: Turn) -> Text {
  minutes = 6 * 60 + turn * minutes_in_a_turn
  "{minutes / 60}:{(minutes % 60).zero_pad(2)}"
}

pub fn status(world: World) -> Text {
  if world.is_over() {
    return "[The end. You can still ask why, hear the whole tale, undo, play again or quit.]"
  }

  left = turns_in_a_day - world.turn
  "[{clock(world.turn)}, {world.hare_at.at}. {left.with_noun("move", "moves")} until sunset.]"
}

pub fn heading(day: Day) -> Text { "DAY {day.number()}: {day.title.upper_ascii()}" }

pub fn days(today: Day) -> Text {
  lines = Day.all.map(day => {
    "  {day.number()}  {day.title}{if day == today { " (today)" } else { "" }}"
  })

  "The five days:\n{lines.join("\n")}"
}

// After the best ending, where there's a next day.
pub fn pointer(world: World) -> List<Text> {
  if not (world.is_over() and world.ending() is :legend) { return [] }
  next = Day.numbered(world.day.number() + 1) else return []
  ["There is another tale of Hare. Type \"day {next.number()}\" to hear it."]
}

pub fn look(world: World) -> Text {
  var lines: List<Text> = ["Hare is {world.hare_at.at}."]
  for animal in Animal.all {
    position = world.cast.position(animal)
    doing = match position.stance {
      :free => ""
      :led => ", walking with Hare"
      :hidden => ", creeping after Hare unseen"
      :cowering => ", cowering until {animal.he} hears that the lion is gone"
      :holding_rope => ", holding the rope and waiting for the signal"
    }

    lines.push("{animal.title} is {position.place.at}{doing}.")
  }

  for (sign, place) in world.signs { lines.push("{capitalized(sign.title)} are {place.at}.") }
  for giant in Giant.all {
    state = if world.work.is_cleared_by(giant) { "clear" } else { "all thorns" }
    lines.push("{giant.animal.title}'s side of the field is {state}.")
  }

  stump = if world.work.is_stump_out {
    "is out"
  } else if world.is_rope_tied {
    "stands, with the rope tied to it"
  } else {
    "stands"
  }

  lines.push("The stump {stump}.")
  lines.join("\n")
}

// Why Hare can't make a move where he stands.
pub fn refusal(world: World, obstacle: Obstacle) -> Text {
  match obstacle {
    :day_is_over => "The day is over."
    :already_there => "Hare is {world.hare_at.at} already."
    :not_here(animal) => "{animal.title} isn't here."
    :already_doing(animal) => "{animal.title} is doing that already."
    :not_following(animal) => "{animal.title} isn't following Hare."
    :watched(animal, by) => "{animal.title} can't slip out of sight while {by.title} is watching."
    :cover_taken(by) => "There is only cover for one, and {by.title} has it."
    :already_staged(sign) => "{capitalized(sign.title)} are here already."
    :busy(animal) => "{animal.title} isn't going anywhere just now."
    :not_at_home(giant) => {
      "The rope runs from the forest to the river, so {giant.animal.title} has to be "
        + "challenged {giant.animal.home.at}."
    }
    :not_at_the_stump => "Hare has to be at the stump for that, in the field."
    :already_tied => "The rope is tied already."
    :nobody_on_rope => "Nobody is holding the rope, and Hare is certainly not going to pull it."
    :stump_is_out => "The stump is out, and the rope has done its work."
  }
}

// Why Hare doesn't set out. `arrived` is the world as he would find it, having walked to the
// animal.
pub fn refusal_on_arrival(arrived: World, animal: Animal, obstacle: Obstacle) -> Text {
  match obstacle {
    :day_is_over => "There is no time left to go to {animal.title} for that."
    :not_here(_) => "{animal.title} would be gone by the time Hare got there."
    else => refusal(arrived, obstacle)
  }
}

// Explains all of one animal's deeds, or else those of the latest turn that had any.
pub fn why(world: World, animal: Animal?) -> List<Text> {
  var deeds = world.chronicle.filter_map(beat => {
    if beat is :did(deed, turn, _) { (deed, turn) } else { none }
  })

  (_, latest) = deeds.last() else return ["Nobody but Hare has done anything yet."]
  if animal is some(doer) {
    deeds.retain(((deed, _)) => deed.doer() == doer)
    if deeds.is_empty() { return ["{doer.title} has done nothing yet."] }
  } else {
    deeds.retain(((_, turn)) => turn == latest)
  }

  deeds.map(((deed, turn)) => "At {clock(turn)} {insight.explain(deed)}")
}
