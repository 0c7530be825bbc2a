import ./statements { Fact }

const tied = Fact.rope_on_stump.affirmed()

fn all_at_the_river(elephant: Stance) -> Cast {
  var cast = Cast.new(:tug_of_war)
  cast.put(:elephant, :river, elephant)
  cast.put(:parrot, :river, :led)
  cast
}

test "each animal starts at home with its own mind" {
  animal = each(Animal.all)
  cast = Cast.new(:tug_of_war)
  expect cast.mind(animal).owner() == animal and cast.company(:all_at(animal.home)) == [animal]
}

test "everyone present hears, and is known to have heard" {
  var cast = all_at_the_river(:led)
  cast.play(:said(:hare, tied), :all_at(:river))
  expect cast.mind(each(Animal.all)).believes(tied.thought_by(each(Animal.all)))
}

test "a hidden watcher hears, and nobody thinks so" {
  var cast = all_at_the_river(:hidden)
  cast.play(:said(:hare, tied), :all_at(:river))
  expect cast.mind(:elephant).believes(tied.thought_by(:hippo))
  expect not cast.mind(each(Animal.hippo, Animal.parrot)).believes(tied.thought_by(:elephant))
  expect not cast.mind(:elephant).believes(tied.thought_by(:elephant).thought_by(:hippo))
}

test "a whisper reaches one ear" {
  var cast = all_at_the_river(:hidden)
  cast.play(:said(:hare, tied), :only(:hippo))
  expect Animal.all.filter(animal => cast.mind(animal).believes(tied)) == [:hippo]
  expect not cast.mind(:hippo).believes(tied.thought_by(:parrot))
}
