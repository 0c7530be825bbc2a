// What Hare knows of his neighbors: whom each believes, and what it takes to move it.
import ./calendar { Day }
import ./deeds { Urge }
import ./english { present }
import ./mind { Mind }
import ./motives
import ./savanna { Animal }

fn temperament(animal: Animal, day: Day) -> Text {
  match animal {
    :elephant => {
      "Elephant is vain. He will believe most of what he is told, but not in a lion until "
        + "he sees some sign of one. As for what Hippo thinks, he won't take Hare's word. He "
        + "must see or hear her learn it, or else have it from Parrot."
    }
    :hippo if day is :wary_hippo => {
      "Hippo is anxious, and wary. She will believe in any danger. As for what Elephant "
        + "thinks, she won't take Hare's word. She must see or hear him learn it, or else have "
        + "it from Parrot. About food she trusts only her own eyes and nose. Elephant knows all "
        + "this."
    }
    :hippo => {
      "Hippo is anxious. She will believe in any danger, and any gossip about what "
        + "Elephant thinks. But about food she trusts only her own eyes and nose, and Elephant "
        + "knows that."
    }
    :parrot => {
      "Parrot believes anything but Hare's word for what another thinks, and her gossip is "
        + "first-hand. If she is there when a giant learns something that touches its rival, "
        + "she flies off to tell the rival as soon as she is free, and the giants believe her. "
        + "She also tells them about ropes and liars. At sunset she is in her tree at the "
        + "waterhole, unless she is with Hare."
    }
  }
}

// What the day adds to the animal's portrait.
fn circumstances(animal: Animal, day: Day) -> Text? {
  match day {
    :bird if animal is :parrot =>
      "Until then, her home today is Hare's field, and she sees all that is done there."
    :open_secret => {
      "{animal.title} has seen the tracks and the rinds at the waterhole, and those have "
        + "had their one effect on {animal.him}."
    }
    else => none
  }
}

// The lists are the very conditions that the animal acts on, ticked by what it believes now.
pub fn describe(mind: Mind) -> List<Text> {
  animal = mind.owner()
  var portrait = temperament(animal, mind.day())
  if circumstances(animal, mind.day()) is some(sentence) { portrait.add(" {sentence}") }
  giant = animal.giant() else return [portrait]
  [
    portrait,
    checklist(mind, "dig up {animal.his} side of the field", motives.raid(giant)),
    checklist(mind, "flatten {animal.his} side of the field", motives.bolt(giant)),
    checklist(mind, "take the rope when challenged", motives.take_rope(giant)),
    checklist(mind, "come after Hare at nightfall", motives.chase_hare()),
  ]
}

fn checklist(mind: Mind, deed: Str, urge: Urge) -> Text {
  he = mind.owner().he
  lines = urge.conditions.map(condition => {
    tick = if condition.is_met_by(mind) { "[x]" } else { "[ ]" }
    thinks = if condition.is_believed { "thinks" } else { "doesn't think" }
    "  {tick} {thinks} {present.say(condition.statement)}"
  })

  "Out of {urge.drive.name}, {he} will {deed} if {he}:\n{lines.join("\n")}"
}
