// Proposes edits that might help a sensor. Most won't, and advice.stet finds out by trying them.
import ./edits { Edit, Place }
import ./outline { EntryId, Item, Listing, Name, SensorId, group_of, top, unused_name }

pub table Kind | label: Str {
  spacing      | "Space out"
  promotion    | "Promote"
  demotion     | "Demote"
}

pub data Idea { kind: Kind, change: Edit }

// Ideas of one sort. The search may not reach them all, but it tries the first of each family.
pub type Family = List<Idea>

// Ideas for a sensor that fails, with the gentlest first. Spacing can only mend a gap.
pub fn to_help(sensor: SensorId, is_gap_met: Bool, listings: [Listing]) -> List<Family> {
  own = listings.filter(listing => listing.item == :sensor(sensor))
  [
    as_ideas(:spacing, if is_gap_met { [] } else { spacings(own, listings) }),
    from_idle(sensor, listings),
    as_ideas(:promotion, trades(own, listings)),
    as_ideas(:demotion, sacrifices(sensor, listings)),
    as_ideas(:promotion, reshapings(sensor, own, listings)),
    as_ideas(:demotion, clearings(own, listings)),
  ]
}

// The sensor takes an idle slot, which can hurt no other.
pub fn from_idle(sensor: SensorId, listings: [Listing]) -> Family {
  spare = listings.filter(listing => listing.item is :idle)
  as_ideas(:promotion, spare.map(listing => Edit.replace(listing.id, :sensor(sensor))))
}

// Ideas for a sensor that passes, which might be spaced better or might get by with less.
pub fn to_tidy(sensor: SensorId, listings: [Listing]) -> List<Family> {
  own = listings.filter(listing => listing.item == :sensor(sensor))
  name = unused_name("Pair", listings)
  savings = own.flat_map(it => [Edit.replace(it.id, :idle), shared(it, :idle, name)])
  [as_ideas(:demotion, savings), as_ideas(:spacing, spacings(own, listings))]
}

fn as_ideas(kind: Kind, changes: [Edit]) -> Family { changes.map(change => Idea { kind, change }) }

// These change no sensor's share of a cycle. A sensor that's listed once is already evenly spaced.
fn spacings(own: [Listing], listings: [Listing]) -> List<Edit> {
  if own.size < 2 { return [] }

  var changes = List<Edit>()
  for mine in own {
    for other in listings {
      if other.period == mine.period and other.item != mine.item {
        changes.push(:swap(mine.id, other.id))
      }
    }
  }

  for parent in Set.of(own.map(mine => mine.parent)) { changes.push(:spread(parent)) }
  for mine in own {
    for place in places_in(mine.parent, listings) { changes.push(:move(mine.id, place)) }
  }

  changes
}

// The sensor changes places with an entry whose turn comes more often.
fn trades(own: [Listing], listings: [Listing]) -> List<Edit> {
  var changes = List<Edit>()
  for other in listings {
    for mine in own {
      if other.period < mine.period and other.item != mine.item {
        changes.push(:swap(mine.id, other.id))
      }
    }
  }

  changes
}

// Another sensor gives up one of its listings, or half of one.
fn sacrifices(sensor: SensorId, listings: [Listing]) -> List<Edit> {
  name = unused_name("Pair", listings)
  listings.filter(other => other.item is :sensor(id) and id != sensor).flat_map(other => [
    Edit.replace(other.id, :sensor(sensor)),
    shared(other, :sensor(sensor), name),
  ])
}

fn shared(listing: Listing, partner: Item, name: Name) -> Edit {
  :replace(listing.id, :group(group_of(name, [listing.item, partner])))
}

// The sensor moves out to the group above, its group loses an idle slot, or it's listed again.
fn reshapings(sensor: SensorId, own: [Listing], listings: [Listing]) -> List<Edit> {
  var changes = List<Edit>()
  for mine in own {
    group = listings.first_where(it => it.id == mine.parent) else continue
    for place in places_in(group.parent, listings) { changes.push(:move(mine.id, place)) }
  }

  for other in neighbors(own, listings) {
    if other.item is :idle { changes.push(:remove(other.id)) }
  }

  for group in [top] + listings.filter(it => it.item is :group(_)).map(it => it.id) {
    for place in places_in(group, listings) { changes.push(:insert(:sensor(sensor), place)) }
  }

  changes
}

// A neighbor leaves the sensor's rotation, which then comes round sooner.
fn clearings(own: [Listing], listings: [Listing]) -> List<Edit> {
  var changes = List<Edit>()
  for other in neighbors(own, listings) {
    if other.item is not :sensor(_) { continue }
    changes.push(:remove(other.id))
    for group in listings {
      if group.parent == other.parent and group.item is :group(_) {
        changes.push(:move(other.id, Place { parent: group.id }))
      }
    }
  }

  changes
}

fn neighbors(own: [Listing], listings: [Listing]) -> List<Listing> {
  listings.filter(other => own.any(mine => mine.parent == other.parent and mine.item != other.item))
}

fn places_in(parent: EntryId, listings: [Listing]) -> List<Place> {
  entries = listings.filter(it => it.parent == parent)
  [Place { parent }] + entries.map(entry => Place { parent, before: entry.id })
}
