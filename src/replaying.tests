// Rebuilds the minds from a chronicle, taking its word for who witnessed what. The audit doesn't
// use this, since it has to work that out for itself.
import ./cast { Cast }
import ./chronicle { Reaction }
import ./mind { Mind, Scene }
import ./savanna { Animal }
import ./world { World }

// The witnesses who could be seen to be there.
pub fn company_of(reactions: [Reaction]) -> List<Animal> {
  reactions.filter(reaction => not reaction.is_hidden).map(reaction => reaction.animal)
}

// Gives `check` the position of each beat in turn, with the three minds before it and after it.
pub fn replay(world: World, check: fn(Int, [Mind], [Mind])) {
  at_dawn = Cast.new(world.day)
  var minds: List<Mind> = Animal.all.map(animal => at_dawn.mind(animal))
  for at, beat in world.chronicle {
    before = copy minds
    if beat is :witnessed(event, reactions) {
      scene = Scene { event, company: company_of(reactions) }
      for reaction in reactions { minds[Int(reaction.animal)].perceive(scene) }
    }

    check(at, before, minds)
  }
}
