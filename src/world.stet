// The day as it really goes: Hare makes a move, and then the animals do as their beliefs say.
import ./cast { Cast, Reach }
import ./chronicle { Beat, Move, reaction }
import ./mind { Event }
import ./savanna { Animal, Place }

pub const turns_in_a_day = 36

pub type Turn = Int where 0 <= it <= turns_in_a_day

// Why Hare can't make a move.
pub type Obstacle = day_is_over | already_there | not_here(Animal)

pub type World {
  pub readonly cast: Cast,
  pub readonly hare_at: Place = :field,
  pub readonly turn: Turn = 0,
  pub readonly chronicle: List<Beat> = [],
}

pub fn World.new() -> World { World { cast: Cast.new() } }

pub fn World.is_over(self) -> Bool { @turn == turns_in_a_day }

fn World.is_with_hare(self, animal: Animal) -> Bool { @cast.position(animal).place == @hare_at }

pub fn World.obstacle(self, move: Move) -> Obstacle? {
  if @is_over() { return :day_is_over }
  match move {
    :go(place) if place == @hare_at => :already_there
    :tell(animal, _) | :whisper(animal, _) if not @is_with_hare(animal) => :not_here(animal)
    else => none
  }
}

pub fn World.play(edit self, move: Move) {
  claim fails == ((old self).obstacle(move) is not none)
  claim if fails { identical(self, old self) }

  if @obstacle(move) is some(obstacle) { fail obstacle }
  @turn += 1
  @make_move(move)
}

fn World.make_move(edit self, move: Move) {
  if move is :go(place) { @hare_at = place }
  @chronicle.push(:moved(move, @cast.company(:all_at(@hare_at))))
  match move {
    :tell(_, statement) => @show(:said(:hare, statement), :all_at(@hare_at))
    :whisper(animal, statement) => @show(:said(:hare, statement), :only(animal))
    :go(_) | :wait => {}
  }
}

// Plays a scene, and records what each witness made of it.
fn World.show(edit self, event: Event, reach: Reach) {
  before = copy @cast
  @cast.play(event, reach)
  reactions = Animal.all.filter(animal => before.is_reached(animal, reach)).map(animal => {
    reaction(event, before.mind(animal), @cast.mind(animal), before.is_hidden(animal))
  })

  @chronicle.push(:witnessed(event, reactions))
}
