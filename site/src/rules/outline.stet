// The outline: groups that hold sensors, idle slots and other groups, in the order of their turns.
import json { Json }

// One more than this is the sensor's channel number, which has to fit in a byte.
pub type SensorId = Int where 0 <= it < 255
pub type EntryId = Int

pub const max_name_length = 40

pub type Name = Text where 1 <= it.char_count() <= max_name_length, "Use 1 to 40 characters."

pub type Item = sensor(SensorId) | idle | group(Group)

// A sensor can be listed many times, so each listing has an id of its own.
pub data Entry { key id: EntryId, item: Item }

// The whole outline is a Group too, which is offered every slot of the link.
pub data Group { name: Name, entries: List<Entry> = [] }

Item is Json
Entry is Json
Group is Json

// No entry has this id, which stands for the whole outline where a parent is named.
pub const top: EntryId = 0

// Makes a group whose entries are still to be numbered.
pub fn group_of(name: Name, items: [Item]) -> Group {
  Group { name, entries: items.map(item => Entry { id: top, item }) }
}

// Gives an id that's unused in this outline to each entry that has none.
pub fn Group.numbered(take self) -> Group {
  var group = self, next = group.next_id()
  group.number(edit next)
  group
}

pub fn Group.next_id(self) -> EntryId { (@ids().max() else top) + 1 }

fn Group.number(edit self, edit next: EntryId) {
  for edit entry in @entries {
    if entry.id == top {
      entry.id = next
      next += 1
    }

    if edit entry.item is :group(inner) { inner.number(edit next) }
  }
}

pub fn Group.ids(self) -> List<EntryId> {
  var ids = List<EntryId>()
  for entry in @entries {
    ids.push(entry.id)
    if entry.item is :group(inner) { ids.append(inner.ids()) }
  }

  ids
}

// The group itself is the first level.
fn Group.fits_in(self, levels: Size) -> Bool {
  levels > 0 and @entries.all(entry => if entry.item is :group(inner) {
    inner.fits_in(levels - 1)
  } else {
    true
  })
}

// The limits keep every entry's period within an i128, and the page quick.
pub const max_entries = 600
pub const max_levels = 12

pub fn Group.is_well_formed(self) -> Bool {
  ids = @ids()
  ids.size <= max_entries
    and @fits_in(max_levels)
    and Set.of(ids).size == ids.size
    and ids.all(id => top < id < 1_000_000_000)
}

// An entry, and where it is. It's offered one slot in every `period`.
pub data Listing { key id: EntryId, item: Item, parent: EntryId, index: Size, period: i128 }

// Returns every entry of a well-formed outline, in reading order.
pub fn Group.listings(self, id: EntryId = top, period: i128 = 1) -> List<Listing> {
  var listings = List<Listing>()
  inner_period = period * @entries.size
  for index, entry in @entries {
    listings.push(Listing {
      id: entry.id,
      item: entry.item,
      parent: id,
      index,
      period: inner_period,
    })

    if entry.item is :group(inner) { listings.append(inner.listings(entry.id, inner_period)) }
  }

  listings
}

// Returns a name such as "Group 2" that no group has, so that a suggestion can say which it means.
pub fn unused_name(stem: Str, listings: [Listing]) -> Name {
  names = listings.filter_map(it => if it.item is :group(group) { some(group.name) } else { none })
  var number = 1
  while names.has(Name("{stem} {number}")) { number += 1 }
  "{stem} {number}"
}

// Returns the item with this id, from any depth.
pub fn Group.item(self, id: EntryId) -> Item? {
  for entry in @entries {
    if entry.id == id { return entry.item }
    if entry.item is :group(inner) and inner.item(id) is some(found) { return found }
  }

  none
}

// What a form remembers of a group. The id alone may come to mean another group while it's open.
pub data GroupTag { id: EntryId, name: Name }

// Returns none unless the id is that of a group, or of the whole outline.
pub fn Group.tag(self, id: EntryId) -> GroupTag? {
  if id == top { return GroupTag { id, name: @name } }
  if @item(id) is some(:group(group)) { GroupTag { id, name: group.name } } else { none }
}
