// One sitting of the game, which turns each line that the player types into paragraphs to print.
import ./advice
import ./chronicle { Move }
import ./commands { Command }
import ./insight
import ./narrator
import ./reading
import ./reports
import ./world { World }

pub type Game { pub readonly world: World, pub readonly has_quit: Bool = false }

pub fn Game.new() -> Game { Game { world: World.new() } }

pub fn Game.opening(self) -> List<Text> {
  [
    "WHAT ELEPHANT THINKS HIPPO THINKS",
    "In the days when the animals still talked, Hare had a field. It was thorns from end to end, "
      + "with a great black stump in the middle, and the rains were coming tomorrow. Hare had no "
      + "hoe, no ox and no liking for work. He had a rope, and he had a ready tongue.",
    "On one side of the field lived Elephant, in the forest. On the other lived Hippo, in the "
      + "river. They met only at sunset, at the waterhole where Parrot lived, and neither did "
      + "anything all day without wondering what the other would think.",
    reports.status(@world),
  ]
}

pub fn Game.respond(edit self, line: Str) -> List<Text> {
  if line.is_blank() { return [] }
  command = commands.parse(line) catch puzzled { return [puzzled.advice] }
  @obey(command)
}

fn Game.obey(edit self, command: Command) -> List<Text> {
  claim command is :move(_) or identical(@world, old @world)

  match command {
    :move(move) => @play(move)
    :look => [reports.look(@world)]
    :mind(animal) => [insight.describe(@world.cast.mind(animal))]
    :ask(animal, statement) => [insight.answer(@world.cast.mind(animal), statement)]
    :why(animal) => reports.why(@world, animal)
    :study(animal) => advice.study(@world.cast.mind(animal))
    :hint => [advice.hint(@world)]
    :help => [commands.help]
    :topics => [reading.topics]
    :quit => {
      @has_quit = true
      ["The storyteller banks the fire."]
    }
  }
}

fn Game.play(edit self, move: Move) -> List<Text> {
  already_told = @world.chronicle.size
  @world.play(move) catch obstacle { return [reports.refusal(@world, obstacle)] }
  narrator.narrate(@world.chronicle[already_told..]) + [reports.status(@world)]
}
