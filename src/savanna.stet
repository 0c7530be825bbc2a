// The places and characters of the tale.

pub table Place | title: Str      | at: Str {
  field         | "the field"     | "in the field"
  forest        | "the forest"    | "in the forest"
  river         | "the river"     | "at the river"
  waterhole     | "the waterhole" | "at the waterhole"
}

// The animals that have minds of their own. Hare isn't one, since his mind is the player's.
pub table Animal | title: Str | home: Place | he: Str | him: Str | his: Str {
  elephant       | "Elephant" | :forest     | "he"    | "him"    | "his"
  hippo          | "Hippo"    | :river      | "she"   | "her"    | "her"
  parrot         | "Parrot"   | :waterhole  | "she"   | "her"    | "her"
}

pub table Giant | animal: Animal {
  elephant      | :elephant
  hippo         | :hippo
}

pub fn Giant.rival(self) -> Giant {
  claim result != self

  if self is :elephant { :hippo } else { :elephant }
}

pub table Animal.giant(self) -> Giant? {
  :elephant => Giant.elephant
  :hippo    => Giant.hippo
  :parrot   => none
}

pub type Speaker = hare | animal(Animal)

pub fn Speaker.title(self) -> Str {
  match self {
    :hare => "Hare"
    :animal(animal) => animal.title
  }
}

// A sight that Hare can stage. It stays where he leaves it.
pub table Sign | title: Str {
  tracks       | "the lion tracks"
  rinds        | "the melon rinds"
  furrows      | "the furrows"
}
