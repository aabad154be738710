// What the person has picked. An id can outlast what it names, as after Undo, so each is looked up.
import ./rules/outline { EntryId }
import ./workspace

var entry_id: EntryId? = none

pub live entry = workspace.listings.first_where(listing => listing.id == @entry_id)

pub fn pick_entry(id: EntryId?) { @entry_id = id }
