// Plays each day twice, once with a watcher hidden and once with it away, and compares what the
// others believe and do.
import ./days { day_of_calls, random_day }
import ./deeds { Action }
import ./playing { played }

// A beat with the watcher's thoughts left out.
type Glimpse = of_others(Beat) | watcher_did(Action)

fn glimpses(beats: [Beat], watcher: Animal) -> List<Glimpse> {
  beats.filter_map(beat => match beat {
    :did(deed, ..) if deed.doer() == watcher => Glimpse.watcher_did(deed.urge.action)
    :declined(animal, _) if animal == watcher => none
    :witnessed(event, reactions) => {
      others = reactions.filter(reaction => reaction.animal != watcher)
      if others.is_empty() { none } else { Glimpse.of_others(:witnessed(event, others)) }
    }
    // These tell the player where Parrot was, and what came of her listening.
    :giants_met(_, _) | :ended(_, _) => none
    else => Glimpse.of_others(beat)
  })
}

// Makes the move in both days, and returns whether they are still in step. They may only part
// where the watcher itself does something in one that it doesn't do in the other.
fn play_both(edit watched: World, edit unwatched: World, move: Move, watcher: Animal) -> Bool {
  (from, twin_from) = (watched.chronicle.size, unwatched.chronicle.size)
  watched.play(move)
  unwatched.play(move)
  ours = glimpses(watched.chronicle[from..], watcher)
  theirs = glimpses(unwatched.chronicle[twin_from..], watcher)
  for at in 0..max(ours.size, theirs.size) {
    if ours.get(at) == theirs.get(at) { continue }
    if ours.get(at) is some(:watcher_did(_)) or theirs.get(at) is some(:watcher_did(_)) {
      return false
    }

    expect ours.get(at) == theirs.get(at)
  }

  expect watched.work == unwatched.work
  for other in Animal.all.filter(animal => animal != watcher) {
    expect watched.cast.mind(other) == unwatched.cast.mind(other)
    expect watched.cast.position(other) == unwatched.cast.position(other)
  }

  true
}

fn moves_of(world: World) -> List<Move> {
  world.chronicle.filter_map(beat => if beat is :moved(move, _) { move } else { none })
}

fn drawn_moves(seed: u32, day: Day) -> List<Move> { moves_of(random_day(seed, day).world) }

// Has a hidden watcher miss this turn, unless the move is made to the watcher itself.
fn World.spirit_away(edit self, watcher: Animal, move: Move) {
  if not @cast.is_hidden(watcher) { return }
  elsewhere = Place.all.filter(place => place != @hare_at and move != :go(place))
  @cast.put(watcher, elsewhere[@turn % elsewhere.size], :hidden)
  if @obstacle(move) is not none { @cast.put(watcher, @hare_at, :hidden) }
}

// Returns the number of turns after which the watcher knew more in one day than in the other, and
// the two were still in step.
fn compare_with_watcher_spirited_away(day: Day, moves: [Move], watcher: Animal) -> Int {
  var watched = World.new(day), unwatched = World.new(day), secret_turns = 0
  for move in moves {
    unwatched.spirit_away(watcher, move)
    if not play_both(edit watched, edit unwatched, move, watcher) { unwatched = copy watched }
    if watched.cast.mind(watcher) != unwatched.cast.mind(watcher) { secret_turns += 1 }
  }

  secret_turns
}

test "the others believe and do the same all day, whether or not a watcher saw what it hid to see" (
  seed: u32,
) {
  set_time_limit(120s)
  day = each(Day.all)
  moves = drawn_moves(seed, day)
  for watcher in Animal.all { _ = compare_with_watcher_spirited_away(day, moves, watcher) }
}

test "that goes for a watcher that comes upon a giant holding the rope" (seed: u32) {
  set_time_limit(120s)
  day = each(Day.all)
  moves = moves_of(day_of_calls(seed, day).world)
  for watcher in Animal.all { _ = compare_with_watcher_spirited_away(day, moves, watcher) }
}

test "each animal spends many turns of those days with a secret" {
  set_time_limit(120s)
  days = List.filled_by(60, seed => drawn_moves(u32(seed), :tug_of_war))
  for watcher in Animal.all {
    expect days.sum(moves => compare_with_watcher_spirited_away(:tug_of_war, moves, watcher)) >= 30
  }
}

// Whether anyone would find the watcher at home, or find it gone.
fn is_called_on(world: World, move: Move, watcher: Animal) -> Bool {
  var later = copy world
  later.play(move)
  later.is_over()
    or Animal.all.any(
      other => other != watcher and later.cast.position(other).place == world.day.home_of(watcher)
    )
}

// Both of these days are ones that a player could type.
test "they believe and do the same as if the watcher had stayed at home, until they call on it" (
  seed: u32,
) {
  set_time_limit(120s)
  day = each(Day.all)
  moves = drawn_moves(seed, day)
  for watcher in Animal.all {
    home = day.home_of(watcher)
    (call, away) = (
      "day {day.number()}; go {watcher.name}",
      if home is :field { "go waterhole" } else { "go field" },
    )
    var watched = played("{call}; hide {watcher.name}; {away}").world
    var unwatched = played("{call}; wait; {away}").world
    for move in moves {
      if watched.obstacle(move) is not none or unwatched.obstacle(move) is not none { continue }
      if move == :go(home) or is_called_on(unwatched, move, watcher) { continue }
      if not play_both(edit watched, edit unwatched, move, watcher) { break }
    }
  }
}

test "a giant slips away in front of a rival that it can't see, and not one that it can" {
  scare = "river; whisper hippo lion; whisper hippo elephant thinks lion"
  expect played("forest; hide elephant;" + scare).world.work.is_cleared_by(:hippo)
  expect not played("forest; lead elephant;" + scare).world.work.is_cleared_by(:hippo)
}
