// Shows the player what's inside an animal's head, and how it got there.
import ./beliefs { Source }
import ./chronicle { told_depth }
import ./english { capitalized, listed, present }
import ./mind { Mind }
import ./savanna { Animal }
import ./statements { Statement }

pub fn describe(mind: Mind) -> Text {
  owner = mind.owner()
  notions = mind.notions(told_depth).sorted_by(notion => notion.statement.thinkers.size)
  if notions.is_empty() { return "Nothing has entered {owner.title}'s head today." }
  lines = notions.map(notion => {
    "  {present.say(notion.statement)} ({grounds(owner, notion.statement, notion.source)})"
  })

  "{owner.title} thinks:\n{lines.join("\n")}"
}

// Answers a question such as "does Elephant think Hippo thinks there is a lion?"
pub fn answer(mind: Mind, statement: Statement) -> Text {
  owner = mind.owner()
  opinion = mind.opinion(statement) else return "No. That has not entered {owner.title}'s head."
  held = Statement { ..statement, is_true: opinion.is_true }
  yes_or_no = if held == statement { "Yes" } else { "No" }
  sentence = capitalized(present.say(held.thought_by(owner)))
  "{yes_or_no}. {sentence} ({grounds(owner, held, opinion.source)})."
}

// `source` is how the owner thinks that the last of the statement's thinkers came by the belief.
fn grounds(owner: Animal, statement: Statement, source: Source) -> Text {
  holder = statement.thinkers.last() else owner
  story = match source {
    :nature => return "{holder.he} always has"
    :reported(teller) if teller == :animal(holder) => return "{holder.title} said so"
    :reported(teller) => return "on {teller.title()}'s word"
    :seen => "{holder.he} saw it"
    :told(teller) => "{holder.he} heard it from {teller.title()}"
    :concluded(premises) => "since {listed(premises.map(premise => present.say(premise)))}"
  }

  if statement.thinkers.is_empty() or source is :concluded(_) { return story }
  "{owner.title} was there when {story}"
}
