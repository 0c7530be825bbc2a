// The record of a day, from which the fable is told.
import ./beliefs { Verdict }
import ./cast { Stance }
import ./deeds { Condition, Deed }
import ./mind { Event, Mind, Notion }
import ./savanna { Animal, Giant, Place, Sign }
import ./statements { Statement }
import ./work { Work }

pub const turns_in_a_day = 36

pub type Turn = Int where 0 <= it <= turns_in_a_day

// What Hare can do. Each move takes a turn, and the last takes all that are left.
pub type Move =
  | go(Place)
  | tell(Animal, Statement)
  | whisper(Animal, Statement)
  | lead(Animal)
  | hide(Animal)
  | dismiss(Animal)
  | stage(Sign)
  | challenge(Giant)
  | tie
  | pull
  | wait
  | wait_for_sunset

// What one witness made of a scene.
pub data Reaction {
  animal: Animal,
  is_hidden: Bool,
  verdict: Verdict?,
  held_it_already: Bool,  // It heard a plain fact, which it believed before.
  news: List<Notion>,
}

// The story never turns on more than what one animal thinks a second thinks a third thinks.
pub const told_depth = 2

pub fn reaction(event: Event, before: Mind, after: Mind, is_hidden: Bool) -> Reaction {
  // An animal is never said to know better about something that it believes, or to know it false.
  claim if event is :said(_, heard) and result.verdict is some(:knows_better | :caught_lying) {
    not before.believes(heard)
  }

  var verdict: Verdict? = none
  if event is :said(speaker, statement) and speaker != :animal(before.owner()) {
    verdict = before.judge(speaker, statement)
  } else if event is :disowned(giant, _) and giant.animal != before.owner() {
    verdict = before.beliefs.weigh_disowning(giant)
  }

  held_it_already =
    event is :said(_, heard) and heard.thinkers.is_empty() and before.believes(heard)
  known = before.notions(told_depth).map(notion => notion.statement)
  news = after.notions(told_depth).filter(notion => not known.has(notion.statement))
  Reaction { animal: before.owner(), is_hidden, verdict, held_it_already, news }
}

// How it turned out when Hare gave the signal to pull.
pub type Tug =
  | stump_came_out
  | stalemate  // Both giants pulled, but the rope wasn't tied.
  | stump_held(Giant)
  | came_slack(Giant)

pub type Ending =
  | unfinished   // Some of the work wasn't done.
  | chased       // It was done, and a giant came after Hare.
  | unsuspected  // It was done, and neither giant found Hare out.
  | hushed_up    // It was done, a giant knows, and Parrot doesn't.
  | legend       // It was done, a giant thinks it a secret, and Parrot told the world.

pub type Beat =
  // With those whom Hare then has in sight, other than his followers.
  | moved(Move, found: List<Animal>)
  | witnessed(Event, List<Reaction>)
  | did(Deed, at: Turn, work_before: Work)
  | declined(Animal, unmet: List<Condition>)
  | cleared(Giant)  // That giant's side of the field.
  | dropped_rope(Animal)
  | tugged(Tug)
  | came_face_to_face(Place)  // The giants did, before sunset.
  | sun_set
  | giants_met(hare_is_there: Bool, parrot: Stance?)  // Parrot's stance, if she's there.
  | ended(Ending, giants: List<Mind>)                 // With what each giant believed at the last.
