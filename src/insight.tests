import ./mind { Scene }
import ./playing { reply }
import ./statements { Fact }

const gossip = "river; tell hippo there is a lion; tell hippo elephant thinks there are melons;"

expect reply("mind elephant") == "Nothing has entered Elephant's head today."

expect reply(gossip + "mind hippo") == """
  Hippo thinks:
    a lion is on the prowl (she heard it from Hare)
    Elephant thinks there are melons under the thorns (on Hare's word)
  """

test "a question can go to any depth" {
  expect reply(gossip + "does Hippo think the lion is gone?")
    == "No. Hippo thinks a lion is on the prowl (she heard it from Hare)."
  expect reply(gossip + "does hippo think elephant thinks melons").starts_with("Yes.")
  expect reply(gossip + "does hippo think " + "elephant thinks parrot thinks ".repeat(9) + "lion")
    == "No. That has not entered Hippo's head."
}

test "gossip from deep in another's mind is listed too" {
  deep = "river; tell hippo elephant thinks parrot thinks elephant thinks there is a lion;"
  expect reply(deep + "mind hippo") == """
    Hippo thinks:
      Elephant thinks Parrot thinks Elephant thinks a lion is on the prowl (on Hare's word)
    """
}

test "whatever talk has put in an animal's head is listed once, and only while it's believed" (
  listener: Animal,
  thinkers: List<Animal>,
  fact: Fact,
  tellings: List<Bool>,
) {
  var statement = fact.affirmed(), mind = Mind.new(listener, :tug_of_war)
  for thinker in thinkers { statement = statement.thought_by(thinker) }
  if statement.thinkers.first() == listener { statement = statement.inner() }
  for is_true in tellings {
    mind.perceive(Scene { event: :said(:hare, Statement { ..statement, is_true }), company: [] })
  }

  for thought in [statement, statement.opposite()] {
    lines = describe(mind).count("\n  {present.say(thought)} (")
    if not Mind.new(listener, :tug_of_war).believes(thought) {
      expect lines == if mind.believes(thought) { 1 } else { 0 }
    }
  }
}
