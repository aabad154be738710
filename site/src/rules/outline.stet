// The outline: groups that hold sensors, idle slots and other groups, in the order of their turns.

pub type SensorId = Int
pub type EntryId = Int

pub const max_name_length = 40

pub type Name = Text where 1 <= it.char_count() <= max_name_length, "Use 1 to 40 characters."

pub type Item = sensor(SensorId) | idle | group(Group)

// A sensor can be listed many times, so each listing has an id of its own.
pub data Entry { key id: EntryId, item: Item }

// The whole outline is a Group too, which is offered every slot of the link.
pub data Group { name: Name, entries: List<Entry> = [] }
