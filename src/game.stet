// One sitting of the game, which turns each line that the player types into paragraphs to print.

pub type Game { pub readonly has_quit: Bool = false }

pub fn Game.new() -> Game { Game {} }

pub fn Game.opening(self) -> List<Text> {
  [
    "WHAT ELEPHANT THINKS HIPPO THINKS",
    "In the days when the animals still talked, Hare had a field. It was thorns from end to end, "
      + "with a great black stump in the middle, and the rains were coming tomorrow. Hare had no "
      + "hoe, no ox and no liking for work. He had a rope, and he had a ready tongue.",
    "On one side of the field lived Elephant, in the forest. On the other lived Hippo, in the "
      + "river. They met only at sunset, at the waterhole where Parrot lived, and neither did "
      + "anything all day without wondering what the other would think.",
  ]
}

pub fn Game.respond(edit self, line: Str) -> List<Text> {
  if line.trim() != "quit" { return [] }
  @has_quit = true
  ["The storyteller banks the fire."]
}
