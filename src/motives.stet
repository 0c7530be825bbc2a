// What each animal does, and which beliefs make it do so.
import ./cast { Position, Stance }
import ./deeds { Condition, Drive, Resolve, Urge, believing, not_believing }
import ./mind { Mind }
import ./reasons { has_its_own_reasons }
import ./savanna { Animal, Giant, Place }
import ./statements { Fact, Statement }
import ./talk

// All that an animal can tell by looking about it. This decides which urges it has the chance to
// act on, and never whether it wants to.
pub data Situation { animal: Animal, position: Position, in_sight: List<Animal> }

pub const hare_lies = Fact.liar(:hare).affirmed()
const lion = Fact.lion.affirmed()

// Elephant and Parrot can't bear to miss anything, and Hippo dreads what's done behind her back.
pub fn follow_hare(animal: Animal, stance: Stance) -> Urge {
  Urge {
    action: :follow_hare(stance),
    drive: if animal is :hippo { :fear } else { :pride },
    conditions: [believing(Fact.something_afoot.affirmed()), not_believing(hare_lies)],
  }
}

fn leave_a_liar(home: Place) -> Urge {
  Urge { action: :go_home(home), drive: :pride, conditions: [believing(hare_lies)] }
}

fn go_home_to_eat(home: Place) -> Urge {
  conditions = [believing(Fact.food_at_home.affirmed())]
  Urge { action: :go_home(home), drive: :hunger, conditions }
}

fn leave_the_thorns(home: Place) -> Urge {
  conditions = [believing(Fact.food_at_home.affirmed()), not_believing(lion)]
  Urge { action: :go_home(home), drive: :hunger, conditions }
}

// The giant believes it, thinks that its rival does, and thinks the rival unaware that it does.
fn knowing_on_the_quiet(giant: Giant, statement: Statement) -> List<Condition> {
  rival = giant.rival().animal
  [
    believing(statement),
    believing(statement.thought_by(rival)),
    not_believing(statement.thought_by(giant.animal).thought_by(rival)),
  ]
}

// Melons can be left to ripen until a rival knows of them, and only stolen while the rival
// wouldn't know whom to blame.
pub fn raid(giant: Giant) -> Urge {
  conditions = knowing_on_the_quiet(giant, Fact.melons.affirmed()) + [not_believing(lion)]
  Urge { action: :raid(giant), drive: :hunger, conditions }
}

// A lion is only worth running from if the rival fears it too, and won't guess why one ran.
pub fn bolt(giant: Giant) -> Urge {
  Urge { action: :bolt(giant), drive: :fear, conditions: knowing_on_the_quiet(giant, lion) }
}

// A giant would never stoop to a contest with a hare, unless its rival thought that it would lose.
fn reasons_to_pull(giant: Giant) -> List<Condition> {
  weak = Fact.weak(giant).affirmed()
  [
    believing(weak.thought_by(giant.rival().animal)),
    believing(Fact.hare_on_rope.affirmed()),
    not_believing(weak),
    not_believing(hare_lies),
    not_believing(Fact.rope_on_stump.affirmed()),
    not_believing(Fact.took_rope(giant.rival()).affirmed()),
  ]
}

pub fn take_rope(giant: Giant) -> Urge {
  Urge { action: :take_rope(giant), drive: :pride, conditions: reasons_to_pull(giant) }
}

// The giant thinks again at Hare's signal, since it may have heard something in the meantime.
pub fn heave(giant: Giant) -> Urge {
  Urge { action: :heave(giant), drive: :pride, conditions: reasons_to_pull(giant) }
}

// Neither giant will go for the thorns under the other's eye.
fn Situation.can_slip_away(self, giant: Giant) -> Bool {
  not @in_sight.has(giant.rival().animal)
    or (@position.stance is :hidden and @position.place != :field)
}

// Parrot flies to a giant's home with any news that she has, unless she can see the giant, and
// stays until she has told it.
fn errands(parrot: Mind, situation: Situation) -> List<Urge> {
  claim every urge in result { has_its_own_reasons(:parrot, urge) }

  place = situation.position.place
  var urges = List<Urge>()
  for giant in Giant.all {
    news = talk.gossip(parrot, giant)
    if place != giant.animal.home and not situation.in_sight.has(giant.animal) {
      urges.append(news.map(urge => Urge { ..urge, action: :fly_to(giant) }))
    } else if news.any(urge => urge.unmet_by(parrot).is_empty()) {
      return []
    }
  }

  home = parrot.day().home_of(:parrot)
  if place != home { urges.push(go_home_to_eat(home)) }
  urges
}

// What the animal may do of its own accord in a turn, strongest first.
pub fn daytime(mind: Mind, situation: Situation) -> List<Urge> {
  claim every urge in result { has_its_own_reasons(situation.animal, urge) }

  // Home is the field for Parrot on day 3, and otherwise the usual place.
  claim every urge in result {
    if urge.action is :go_home(place) {
      is_moved = situation.animal is :parrot and mind.day() is :bird
      place == if is_moved { :field } else { situation.animal.home }
    }
  }

  // Nobody goes looking for one whom it can see.
  claim every urge in result {
    if urge.action is :fly_to(sought) { not situation.in_sight.has(sought.animal) }
  }

  stance = situation.position.stance
  home = mind.day().home_of(situation.animal)
  var urges = List<Urge>()
  if situation.animal.giant() is some(giant) and stance is not :cowering {
    if situation.can_slip_away(giant) { urges.extend([bolt(giant), raid(giant)]) }
  }

  match stance {
    :led | :hidden => urges.push(leave_a_liar(home))
    :holding_rope => {}
    :cowering => urges.push(leave_the_thorns(home))
    :free if situation.animal is :parrot => urges.append(errands(mind, situation))
    :free => if situation.position.place != home { urges.push(go_home_to_eat(home)) }
  }

  urges
}

const sunset = Fact.sunset.affirmed()

pub fn at_sunset(situation: Situation) -> List<Urge> {
  claim every urge in result { has_its_own_reasons(situation.animal, urge) }
  claim every urge in result {
    if urge.action is :go_home(place) { place is :waterhole }
  }

  if situation.animal is not :parrot {
    return [Urge { action: :go_to_drink, drive: :hunger, conditions: [believing(sunset)] }]
  }

  // Wherever she has spent the day, she roosts at the waterhole.
  is_out_alone = situation.position.stance is :free and situation.position.place != :waterhole
  if is_out_alone { [go_home_to_eat(:waterhole)] } else { [] }
}

// Chasing a hare would tell the world that they were fooled, so the giants only do it if they
// think that the world is about to hear anyway.
pub fn chase_hare() -> Urge {
  resolve(:chase_hare, :pride, [believing(hare_lies), believing(hare_lies.thought_by(:parrot))])
}

pub fn at_nightfall(animal: Animal) -> List<Urge> {
  claim every urge in result { has_its_own_reasons(animal, urge) }

  giant = animal.giant() else return [resolve(:spread_the_tale, :pride, [believing(hare_lies)])]
  rival_lies = Fact.liar(:animal(giant.rival().animal)).affirmed()
  [
    chase_hare(),
    resolve(:hush_it_up, :fear, [
      believing(hare_lies),
      not_believing(hare_lies.thought_by(:parrot)),
    ]),
    resolve(:feud, :pride, [believing(rival_lies), not_believing(hare_lies)]),
    resolve(:sleep_soundly, :hunger, [
      believing(Fact.food_at_home.affirmed()),
      not_believing(hare_lies),
    ]),
  ]
}

fn resolve(resolved: Resolve, drive: Drive, conditions: [Condition]) -> Urge {
  Urge { action: :close_the_day(resolved), drive, conditions }
}
