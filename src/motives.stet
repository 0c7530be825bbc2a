// What each animal does, and which beliefs make it do so.
import ./cast { Position, Stance }
import ./deeds { Urge, believing, not_believing }
import ./savanna { Animal }
import ./statements { Fact }

// All that an animal can tell by looking about it. This decides which urges it has the chance to
// act on, and never whether it wants to.
pub data Situation { animal: Animal, position: Position, in_sight: List<Animal> }

const hare_lies = Fact.liar(:hare).affirmed()

// Elephant and Parrot can't bear to miss anything, and Hippo dreads what's done behind her back.
pub fn follow_hare(animal: Animal, stance: Stance) -> Urge {
  Urge {
    action: :follow_hare(stance),
    drive: if animal is :hippo { :fear } else { :pride },
    conditions: [believing(Fact.something_afoot.affirmed()), not_believing(hare_lies)],
  }
}

const leave_a_liar = Urge { action: :go_home, drive: :pride, conditions: [believing(hare_lies)] }

const go_home_to_eat = Urge {
  action: :go_home,
  drive: :hunger,
  conditions: [believing(Fact.food_at_home.affirmed())],
}

// What the animal may do of its own accord in a turn, strongest first.
pub fn daytime(situation: Situation) -> List<Urge> {
  var urges = List<Urge>()
  match situation.position.stance {
    :led | :hidden => urges.push(leave_a_liar)
    :free => if situation.position.place != situation.animal.home { urges.push(go_home_to_eat) }
  }

  urges
}
