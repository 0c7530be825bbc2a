// The five days, and what sets each apart from the first.
import ./savanna { Animal, Place, Sign }

pub table Day | title: Str {
  tug_of_war  | "The Tug-of-War"
  knot        | "The Knot"
  bird        | "The Bird on the Stump"
  open_secret | "The Open Secret"
  wary_hippo  | "Hippo Grows Wary"
}

pub fn Day.number(self) -> Int { Int(self) + 1 }

pub fn Day.numbered(number: Int) -> Day? { Day.all.first_where(day => day.number() == number) }

// Where the animal lives from sunrise until sunset.
pub fn Day.home_of(self, animal: Animal) -> Place {
  if self is :bird and animal is :parrot { :field } else { animal.home }
}

// The signs that all three animals found together the evening before, in the order they found them.
pub fn Day.old_signs(self) -> List<(Sign, Place)> {
  if self is :open_secret { [(:tracks, :waterhole), (:rinds, :waterhole)] } else { [] }
}
