// How a belief becomes an action. What each animal wants is in motives.stet.
import ./cast { Stance }
import ./mind { Mind }
import ./reasons { has_its_own_reasons }
import ./savanna { Animal, Giant, Place }
import ./statements { Fact, Statement }

pub type Drive = pride | hunger | fear

// What an animal does once the giants have compared notes.
pub type Resolve = chase_hare | hush_it_up | feud | sleep_soundly | spread_the_tale

// Why something is said.
pub type Remark = gossip | accusation | denial | taunt | boast | confession

pub type Action =
  | follow_hare(Stance)
  | go_home(Place)
  | raid(Giant)
  | bolt(Giant)
  | take_rope(Giant)
  | heave(Giant)
  | fly_to(Giant)
  | say(Remark, to: Giant, Statement)
  | disown(Giant, Fact)  // It tells its rival that it has no such thought.
  | go_to_drink
  | close_the_day(Resolve)

pub data Condition { statement: Statement, is_believed: Bool }

pub fn believing(statement: Statement) -> Condition { Condition { statement, is_believed: true } }

// Having no opinion meets this condition, and so does believing the opposite.
pub fn not_believing(statement: Statement) -> Condition {
  Condition { statement, is_believed: false }
}

pub fn Condition.is_met_by(self, mind: Mind) -> Bool { mind.believes(@statement) == @is_believed }

// Something that an animal does if it has the chance, and its beliefs meet all the conditions.
pub data Urge { action: Action, drive: Drive, conditions: List<Condition> }
  where conditions.size > 0 and conditions[0].is_believed, "an urge starts from a belief"

pub fn Urge.unmet_by(self, mind: Mind) -> List<Condition> {
  @conditions.filter(condition => not condition.is_met_by(mind))
}

// An action, with the doer's whole mind as it was at that moment.
pub type Deed { pub readonly urge: Urge, pub readonly mind: Mind }
  // The reasons that are given for a deed are true of the mind that did it.
  claim every reason in @urge.conditions { @mind.believes(reason.statement) == reason.is_believed }
  // They are the reasons for that very deed, and it's one that this animal can do.
  claim has_its_own_reasons(@mind.owner(), @urge)

pub fn Deed.doer(self) -> Animal { @mind.owner() }

// Picks the first of the urges that the mind's beliefs call for. It can't see the real world.
pub fn choose(mind: Mind, urges: [Urge]) -> Deed? {
  proved require every urge in urges { has_its_own_reasons(mind.owner(), urge) }
  claim if result is some(deed) { identical(deed.mind, mind) and urges.has(deed.urge) }

  // An animal that has every reason to act doesn't stand idle.
  claim if result is none {
    every urge in urges {
      any reason in urge.conditions { mind.believes(reason.statement) != reason.is_believed }
    }
  }

  urge = try urges.first_where(urge => urge.conditions.all(reason => reason.is_met_by(mind)))
  Deed { urge, mind }
}
