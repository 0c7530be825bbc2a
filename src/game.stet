// One sitting of the game, which turns each line that the player types into paragraphs to print.
import ./calendar { Day }
import ./chronicle { Move }
import ./commands { Command }
import ./hints
import ./insight
import ./narrator
import ./reading
import ./reports
import ./savanna { Animal }
import ./study
import ./world { World }

pub type Game {
  pub readonly world: World,
  earlier: List<World> = [],  // The world before each line that took time, for undo.
  pub readonly has_quit: Bool = false,
}
  // Undo never leads to another day.
  claim every before in @earlier { before.day == @world.day }

pub fn Game.new(day: Day) -> Game {
  claim result.world.day == day and result.world.turn == 0 and result.earlier.is_empty()

  Game { world: World.new(day) }
}

const goal = "You are Hare. Get the stump pulled and both sides of the field cleared by sunset, "
  + "without doing any of it yourself. Try \"help\", \"study hippo\" or \"hint\"."

pub fn Game.opening(self) -> List<Text> { narrator.prologue + [goal, reports.status(@world)] }

pub fn Game.respond(edit self, line: Str) -> List<Text> {
  // A line that isn't understood changes nothing, and nor does a question or a refused move.
  claim (commands.parse(line) returns _) or identical(self, old self)
  claim if commands.parse(line) returns command {
    (old self).takes_effect(command) or identical(self, old self)
  }

  // However it's read, a line with a question mark can cost the player nothing.
  claim if line.has('?') { identical(self, old self) }

  if line.is_blank() { return [] }
  command = commands.parse(line) catch puzzled { return [puzzled.advice] }
  @obey(command)
}

spec fn Game.takes_effect(self, command: Command) -> Bool {
  match command {
    :move(move) => @can_make(move)
    :go_to(animal) => @world.obstacle(:go(@world.cast.position(animal).place)) is none
    else => command is :undo | :again | :start(_) | :quit
  }
}

// Whether nothing stands in the move's way, either here or once Hare has walked to its animal.
spec fn Game.can_make(self, move: Move) -> Bool {
  @world.obstacle(move) is none
    or (@world.obstacle(move) is some(:not_here(animal))
      and walked_over(@world, animal).obstacle(move) is none)
}

fn Game.obey(edit self, command: Command) -> List<Text> {
  claim command is :move(_) | :go_to(_) | :undo | :again | :start(_)
    or identical(@world, old @world)
  claim (old self).takes_effect(command) or identical(self, old self)

  // Nothing of what was played before is left in a day that's started, or started again.
  claim if command is :start(day) { identical(self, Game.new(day)) }
  claim if command is :again { identical(self, Game.new((old @world).day)) }
  claim command is :start(_) or @world.day == (old @world).day

  match command {
    :move(move) => @play(move)
    :go_to(animal) => @play(:go(@world.cast.position(animal).place))
    :look => [reports.look(@world)]
    :mind(animal) => [insight.describe(@world.cast.mind(animal))]
    :ask(animal, statement) => [insight.answer(@world.cast.mind(animal), statement)]
    :why(animal) => reports.why(@world, animal)
    :study(animal) => study.describe(@world.cast.mind(animal))
    :hint => [hints.hint(@world)]
    :tale => narrator.prologue + narrator.story(@world.day) + narrator.narrate(@world.chronicle)
    :undo => {
      @world = @earlier.pop() else return ["Nothing has happened yet."]
      ["No, says the storyteller, that is not how it went.", reports.status(@world)]
    }
    :again => {
      self = Game.new(@world.day)
      ["Some tell it another way. It was morning, and Hare had a field.", reports.status(@world)]
    }
    :days => [reports.days(@world.day)]
    :start(day) => {
      self = Game.new(day)
      [reports.heading(day)] + narrator.story(day) + [reports.status(@world)]
    }
    :help => [commands.help]
    :topics => [reading.topics]
    :quit => {
      @has_quit = true
      ["The storyteller banks the fire."]
    }
  }
}

fn Game.play(edit self, move: Move) -> List<Text> {
  claim if not (old self).can_make(move) { identical(self, old self) }

  // Any other move does take time.
  claim if (old self).can_make(move) { @world.turn > (old @world).turn }

  before = copy @world
  if @world.obstacle(move) is some(:not_here(animal)) {
    // A move that can't be made costs no time, so Hare only sets out if it can be made there.
    arrived = walked_over(@world, animal)
    if arrived.obstacle(move) is some(obstacle) {
      return [reports.refusal_on_arrival(arrived, animal, obstacle)]
    }

    @world = arrived
  }

  @world.play(move) catch obstacle { return [reports.refusal(@world, obstacle)] }
  @earlier.push(before)
  told = narrator.narrate(@world.chronicle[before.chronicle.size..])
  told + reports.pointer(@world) + [reports.status(@world)]
}

// The world once Hare has walked to an animal that isn't with him.
fn walked_over(world: World, animal: Animal) -> World {
  var arrived = copy world
  arrived.play(:go(world.cast.position(animal).place)) catch _ {
    panic("Hare can always walk to an animal that isn't with him")
  }

  arrived
}

// The animal that Hare has to be with, for the five moves that he'll walk over for.
spec fn addressee(move: Move) -> Animal? {
  match move {
    :tell(animal, _) | :whisper(animal, _) | :lead(animal) | :hide(animal) => animal
    :challenge(giant) => giant.animal
    else => none
  }
}

// Makes a move for an animal that is somewhere else, and plays the walk and the move one at a time
// beside it. If both can be made, the two days end up just the same. If not, nothing has changed.
pub fn walking_over_saves_no_daylight(game: Game, move: Move, animal: Animal) -> ProofOnly<Bool> {
  claim result

  place = game.world.cast.position(animal).place
  var short = copy game, long = copy game.world, can_do_both = true
  _ = short.obey(:move(move))
  long.play(:go(place)) catch _ { can_do_both = false }
  long.play(move) catch _ { can_do_both = false }
  proof_only(
    if addressee(move) == animal and place != game.world.hare_at {
      if can_do_both { identical(short.world, long) } else { identical(short, game) }
    }
  )
}

// A move for an animal that is with Hare, or any but those five, is played by itself or refused.
pub fn nothing_else_makes_hare_walk(game: Game, move: Move) -> ProofOnly<Bool> {
  claim result

  var typed = copy game, plain = copy game.world
  _ = typed.obey(:move(move))
  plain.play(move) catch _ {}
  proof_only(
    (addressee(move) is some(animal)
        and game.world.cast.position(animal).place != game.world.hare_at)
      or identical(typed.world, plain)
  )
}

// Whether or not Hare had to walk over for a move, one undo leaves the game as it was before.
pub fn one_undo_takes_back_a_line(game: Game, move: Move) -> ProofOnly<Bool> {
  claim result

  var later = copy game
  _ = later.obey(:move(move))
  if later.world.turn != game.world.turn { _ = later.obey(:undo) }
  proof_only(identical(later, game))
}
