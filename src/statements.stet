// What can be believed or said.
import ./savanna { Animal, Giant, Speaker }

pub type Fact =
  | melons  // Melons lie under the thorns in Hare's field.
  | ate_melons(Giant)
  | lion          // A lion is on the prowl.
  | weak(Giant)   // This giant is no stronger than a hare.
  | hare_on_rope  // It's Hare who pulls the far end of the rope.
  | took_rope(Giant)
  | rope_on_stump
  | liar(Speaker)
  | something_afoot  // Whoever goes with Hare will see something worth seeing.
  | food_at_home
  | sunset

// The animal whose own body or deed this fact is about, and who therefore knows best.
pub fn Fact.authority(self) -> Animal? {
  match self {
    :ate_melons(giant) | :weak(giant) | :took_rope(giant) => giant.animal
    else => none
  }
}

// With the thinkers [elephant, hippo], this says "Elephant thinks Hippo thinks" the fact is true,
// or that it's false. With no thinkers, it's about the fact itself.
pub data Statement { thinkers: List<Animal> = [], fact: Fact, is_true: Bool = true }

pub fn Fact.affirmed(self) -> Statement { Statement { fact: self } }

pub fn Fact.denied(self) -> Statement { Statement { fact: self, is_true: false } }

pub fn Statement.opposite(self) -> Statement { Statement { ..self, is_true: not @is_true } }

// Animals know their own minds, so "Hippo thinks Hippo thinks" is just "Hippo thinks".
pub fn Statement.thought_by(self, thinker: Animal) -> Statement {
  claim result.thinkers.first() == thinker

  if @thinkers.first() == thinker { return self }
  Statement { ..self, thinkers: [thinker] + @thinkers }
}

// What the first thinker is said to think.
pub fn Statement.inner(self) -> Statement {
  require @thinkers.size > 0

  Statement { ..self, thinkers: @thinkers[1..] }
}

pub fn Statement.authority(self) -> Animal? { @thinkers.first() else @fact.authority() }
