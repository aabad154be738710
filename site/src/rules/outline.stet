// The outline: groups that hold sensors, idle slots and other groups, in the order of their turns.

pub type SensorId = Int
pub type EntryId = Int

pub const max_name_length = 40

pub type Name = Text where 1 <= it.char_count() <= max_name_length, "Use 1 to 40 characters."

pub type Item = sensor(SensorId) | idle | group(Group)

// A sensor can be listed many times, so each listing has an id of its own.
pub data Entry { key id: EntryId, item: Item }

// The whole outline is a Group too, which is offered every slot of the link.
pub data Group { name: Name, entries: List<Entry> = [] }

// Gives every entry a new id, counting from `first` in reading order.
pub fn Group.numbered(take self, first: EntryId = 1) -> Group {
  var group = self, next = first
  group.number(edit next)
  group
}

fn Group.number(edit self, edit next: EntryId) {
  for edit entry in @entries {
    entry.id = next
    next += 1
    if edit entry.item is :group(inner) { inner.number(edit next) }
  }
}

// Makes a group whose entries are still to be numbered.
pub fn group_of(name: Name, items: [Item]) -> Group {
  Group { name, entries: items.map(item => Entry { id: 0, item }) }
}
