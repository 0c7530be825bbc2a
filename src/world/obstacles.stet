// What stands in the way of a move.
part of world

// Why Hare can't make a move.
pub type Obstacle =
  | day_is_over
  | already_there
  | not_here(Animal)
  | already_doing(Animal)
  | not_following(Animal)
  | watched(Animal, by: Animal)
  | cover_taken(by: Animal)
  | already_staged(Sign)
  | busy(Animal)
  | not_at_home(Giant)
  | not_at_the_stump
  | already_tied
  | nobody_on_rope
  | stump_is_out

pub fn World.obstacle(self, move: Move) -> Obstacle? {
  if @is_over() { return :day_is_over }
  match move {
    :go(place) if place == @hare_at => :already_there
    :tell(animal, _) | :whisper(animal, _) if not @is_with_hare(animal) => :not_here(animal)
    :lead(animal) => @obstacle_to_following(animal, :led)
    :hide(animal) => @obstacle_to_following(animal, :hidden) else @obstacle_to_hiding(animal)
    :dismiss(animal) if not @is_following(animal) => :not_following(animal)
    :stage(sign) if @signs.has((sign, @hare_at)) => :already_staged(sign)
    :challenge(_) | :tie | :pull if @work.is_stump_out => :stump_is_out
    :challenge(giant) => @obstacle_to_challenging(giant)
    :tie | :pull if @hare_at != :field => :not_at_the_stump
    :tie if @is_rope_tied => :already_tied
    :pull if not Giant.all.any(giant => @is_holding_rope(giant.animal)) => :nobody_on_rope
    else => none
  }
}

fn World.obstacle_to_following(self, animal: Animal, stance: Stance) -> Obstacle? {
  if not @is_with_hare(animal) { return :not_here(animal) }
  if @cast.position(animal).stance == stance { return :already_doing(animal) }
  if @cast.position(animal).stance is :cowering | :holding_rope { :busy(animal) } else { none }
}

// The rope runs from the forest, over the field, to the river.
fn World.obstacle_to_challenging(self, giant: Giant) -> Obstacle? {
  if not @is_with_hare(giant.animal) { return :not_here(giant.animal) }
  if @hare_at != giant.animal.home { return :not_at_home(giant) }
  if @is_holding_rope(giant.animal) { :already_doing(giant.animal) } else { none }
}

// Anyone who saw an animal hide would know that it was there.
fn World.obstacle_to_hiding(self, animal: Animal) -> Obstacle? {
  other = try Animal.all.first_where(other => other != animal and @is_with_hare(other))
  if @cast.is_hidden(other) { :cover_taken(other) } else { :watched(animal, other) }
}
