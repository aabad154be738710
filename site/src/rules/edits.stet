// The changes that can be made to an outline, whether by hand or by taking a suggestion.
import ./outline { Entry, EntryId, Group, Item, Name, top }

// A place in the group `parent`: just before one of its entries, or else last.
pub data Place { parent: EntryId, before: EntryId? = none }

pub type Edit =
  | insert(Item, Place)
  | remove(EntryId)
  | replace(EntryId, Item)
  | move(EntryId, Place)
  | swap(EntryId, EntryId)
  | repeat(EntryId)
  | nest(EntryId, Name)
  | dissolve(EntryId)
  | rename(EntryId, Name)
  | spread(EntryId)

// Returns none if the edit names something that isn't there, would put a group inside itself, or
// would take the outline past its limits. Entries that the edit adds get new ids.
pub fn edited(outline: Group, change: Edit) -> Group? {
  claim if result is some(changed) { changed.is_well_formed() }

  var draft = outline
  if not apply(edit draft, change) { return none }
  changed = draft.numbered()
  if changed.is_well_formed() { changed } else { none }
}

fn apply(edit outline: Group, change: Edit) -> Bool {
  match change {
    :insert(item, place) => insert(edit outline, unnumbered(item), place)
    :remove(id) => splice(edit outline, id, [])
    :replace(id, item) => splice(edit outline, id, [Entry { ..unnumbered(item), id }])
    :move(id, place) => {
      entry = find(outline, id) else return false
      splice(edit outline, id, []) and insert(edit outline, entry, place)
    }
    :swap(first, second) => swap(edit outline, first, second)
    :repeat(id) => {
      entry = find(outline, id) else return false
      splice(edit outline, id, [copy entry, unnumbered(entry.item)])
    }
    :nest(id, name) => {
      entries: List<Entry> = [find(outline, id) else return false]
      splice(edit outline, id, [Entry { id: top, item: :group(Group { name, entries }) }])
    }
    :dissolve(id) =>
      outline.item(id) is some(:group(group)) and splice(edit outline, id, group.entries)
    :rename(id, name) => change_group(edit outline, id, group => group.name = name)
    :spread(id) => change_group(edit outline, id, group => group.entries = spread(group.entries))
  }
}

fn find(outline: Group, id: EntryId) -> Entry? { Entry { id, item: try outline.item(id) } }

// A copy of a group mustn't share its entries' ids.
fn unnumbered(item: Item) -> Entry {
  :group(group) = item else return Entry { id: top, item }
  entries = group.entries.map(entry => unnumbered(entry.item))
  Entry { id: top, item: :group(Group { name: group.name, entries }) }
}

// Puts these entries in the place of the one with this id. Returns false if there's no such entry.
fn splice(edit group: Group, id: EntryId, entries: [Entry]) -> Bool {
  if group.entries.find_where(entry => entry.id == id) is some(at) {
    group.entries = group.entries[..at] + entries + group.entries[at + 1..]
    return true
  }

  for edit entry in group.entries {
    if edit entry.item is :group(inner) and splice(edit inner, id, entries) { return true }
  }

  false
}

// Returns false if there's no such group.
fn change_group(edit outline: Group, id: EntryId, change: fn(edit Group)) -> Bool {
  if id == top {
    change(edit outline)
    return true
  }

  some(:group(found)) = outline.item(id) else return false
  var group = found
  change(edit group)
  splice(edit outline, id, [Entry { id, item: :group(group) }])
}

fn insert(edit outline: Group, entry: Entry, place: Place) -> Bool {
  var is_placed = false
  _ = change_group(edit outline, place.parent, group => {
    at = match place.before {
      some(id) => group.entries.find_where(other => other.id == id) else return
      none => group.entries.size
    }

    group.entries.insert(at, entry)
    is_placed = true
  })

  is_placed
}

// A stand-in holds the first entry's place, so that no id is ever in the outline twice. If either
// entry is inside the other, one of the steps finds nothing.
fn swap(edit outline: Group, first_id: EntryId, second_id: EntryId) -> Bool {
  first = find(outline, first_id) else return false
  second = find(outline, second_id) else return false
  splice(edit outline, first_id, [Entry { id: top, item: :idle }])
    and splice(edit outline, second_id, [first])
    and splice(edit outline, top, [second])
}

// Reorders a rotation so that equal entries are far apart. The most repeated choose first, and each
// takes the first free turn at or after an even step from the one before.
fn spread(entries: [Entry]) -> List<Entry> {
  var kinds = List<List<Entry>>()
  for entry in entries {
    match kinds.find_where(kind => kind[0].item == entry.item) {
      some(at) => kinds[at].push(entry)
      none => kinds.push([entry])
    }
  }

  var turns = List<Entry?>.filled(entries.size, none)
  for repeats in kinds.sorted_by(kind => (kind[0].item is :idle, -kind.size)) {
    first = turns.find_where(turn => turn is none) else panic("there's a turn for every entry")
    for index, entry in repeats {
      var at = (first + index * turns.size / repeats.size) % turns.size
      while turns[at] is not none { at = (at + 1) % turns.size }
      turns[at] = entry
    }
  }

  turns.filter_map(turn => turn)
}
