// Puts edits, turns and verdicts into words.
import ./edits { Edit, Place }
import ./outline { EntryId, Item, Listing }
import ./plan { Plan }
import ./report { Channel }
import ./rotation

pub fn instruction(change: Edit, plan: Plan) -> Text {
  match change {
    :insert(item, place) => "List {plan.name_of(item)} {place_text(place, plan)}."
    :remove(id) => "Remove {entry_text(id, plan)}."
    :replace(id, :idle) => "Make {entry_text(id, plan)} idle."
    :replace(id, :group(group)) => {
      names = group.entries.map(entry => plan.name_of(entry.item))
      "Split {turn_text(id, plan)} between {names.join(" and ")}."
    }
    :replace(id, item) => "List {plan.name_of(item)} in place of {entry_text(id, plan)}."
    :move(id, place) => "Move {entry_text(id, plan)} so that it's {place_text(place, plan)}."
    :swap(first, second) => swap_text(listing(first, plan), listing(second, plan), plan)
    :spread(id) => "Spread the repeats in {plan.label(id)} evenly."
    :repeat(id) => "List {entry_text(id, plan)} again."
    :nest(id, name) => "Put {entry_text(id, plan)} in {name}."
    :dissolve(id) => "Ungroup {plan.label(id)}."
    :rename(id, name) => "Rename {plan.label(id)} to {name}."
  }
}

// The entries that the instruction speaks of.
pub fn named_entries(change: Edit) -> List<EntryId> {
  match change {
    :insert(_, place) => [place.before else place.parent]
    :move(id, place) => [id, place.before else place.parent]
    :swap(first, second) => [first, second]
    :remove(id) | :replace(id, _) | :spread(id) | :repeat(id) | :dissolve(id) => [id]
    :nest(id, _) | :rename(id, _) => [id]
  }
}

// Names the groups that hand this turn down, from the outermost in, and ends with what's sent.
pub fn route_names(plan: Plan, turn: Size) -> List<Text> {
  groups = rotation.route(plan.outline, turn).filter(id => plan.outline.tag(id) is not none)
  sent = if rotation.sender(plan.outline, turn) is :sensor(id) { Item.sensor(id) } else { :idle }
  groups.map(id => plan.label(id)) + [plan.name_of(sent)]
}

pub fn verdict_text(channel: Channel) -> Str {
  claim (result == "Pass")
    == (channel.gap is not none and channel.is_rate_met and channel.is_gap_met)

  // It blames a need just when that need is unmet.
  claim (result == "Never sent") == (channel.gap is none)
  claim if channel.gap is not none {
    (result == "Fails rate" or result == "Fails both") == not channel.is_rate_met
      and (result == "Fails gap" or result == "Fails both") == not channel.is_gap_met
  }

  if channel.gap is none { return "Never sent" }
  match (channel.is_rate_met, channel.is_gap_met) {
    (true, true) => "Pass"
    (false, true) => "Fails rate"
    (true, false) => "Fails gap"
    (false, false) => "Fails both"
  }
}

fn listing(id: EntryId, plan: Plan) -> Listing {
  plan.outline.listings().first_where(it => it.id == id) else panic("the edit is for this plan")
}

// A name alone could mean any of a sensor's listings, so entries are told apart by their turns.
fn turn_text(id: EntryId, plan: Plan) -> Text {
  found = listing(id, plan)
  "turn {found.index + 1} of {plan.label(found.parent)}"
}

fn entry_text(id: EntryId, plan: Plan) -> Text { "{plan.label(id)} ({turn_text(id, plan)})" }

fn place_text(place: Place, plan: Plan) -> Text {
  before = place.before else return "last in {plan.label(place.parent)}"
  "before {entry_text(before, plan)}"
}

fn swap_text(first: Listing, second: Listing, plan: Plan) -> Text {
  if first.parent != second.parent {
    return "Swap {entry_text(first.id, plan)} with {entry_text(second.id, plan)}."
  }

  turns = "turns {first.index + 1} and {second.index + 1} of {plan.label(first.parent)}"
  "Swap {plan.label(first.id)} with {plan.label(second.id)} ({turns})."
}
