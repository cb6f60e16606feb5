// Reads and writes the chests' progress in the browser's storage, and knows what's there.
import json
import storage
import ./listing { Listing }
import ./progress { Progress, with_listings }
import ./salvage { Reading, read_save }

// This has an entry for each chest, with its tiles and a copy of its listing.
pub const key = "progress"

// A tab hears of another's writes only a while later, and the last write to a key stands. So each
// chest's listing has a key of its own, which ends in its id, and which tabs that are busy with
// other chests can't write over.
const listing_prefix = "progress.listing."

// Damaged text from under `key` is set aside here.
const unread_key = "progress.unread"

// The slot writes, and tells the player if it can't. It's not used for reading, since once it has
// failed it stops hearing other tabs.
live slot = storage.slot(key, Map<Text, Progress>())

// Whether the latest `write_entries` found no room.
pub live has_failed = @slot.has_failed

// Both parts go by the chest's id.
data Listings { readable: Map<Text, Listing> = Map(), unreadable: Set<Text> = Set() }

// `entries` is what could be read of `text`, which is slow to work out again.
data Snapshot { text: Text?, entries: Reading, listings: Listings }

// What was in storage when this tab last looked, or last saved.
var snapshot = first_snapshot()

// Each stored chest's progress by its id, with its listing's two copies joined.
pub live chests = with_listings(@snapshot.entries.chests, @snapshot.listings.readable)
pub live is_damaged = @snapshot.entries.is_damaged or not @snapshot.listings.unreadable.is_empty()

fn first_snapshot() -> Snapshot {
  text = Storage.get(:local, key)
  Snapshot { text, entries: read_entries(text, Map()), listings: read_listings() }
}

// Looks at storage again. If anything has changed, this returns the entries as they were before.
pub fn refresh() -> Map<Text, Progress>? {
  (text, listings) = (Storage.get(:local, key), read_listings())
  if text == @snapshot.text and listings == @snapshot.listings { return none }
  before = copy @snapshot.entries.chests
  if text != @snapshot.text {
    @snapshot.entries = read_entries(text, @snapshot.entries.chests)
  }

  @snapshot.text = text
  @snapshot.listings = listings
  before
}

fn read_entries(text: Str?, checked: Map<Text, Progress>) -> Reading {
  read_save(text else return Reading {}, checked: checked)
}

fn read_listings() -> Listings {
  var listings = Listings {}
  for name in Storage.keys(:local) {
    id = name.strip_prefix(listing_prefix) else continue
    text = Storage.get(:local, name) else continue

    // The page stores a listing only once something has happened to it.
    if json.try_decode<Listing>(text) is some(listing) and listing.last_change() is not none {
      listings.readable[id] = listing
    } else {
      listings.unreadable.add(id)
    }
  }

  listings
}

// Returns false if there was no room.
pub fn write_listing(id: Str, listing: Listing) -> Bool {
  is_written = Storage.set(:local, "{listing_prefix}{id}", json.encode(listing))
  @snapshot.listings = read_listings()
  is_written
}

// Returns false if there was no room, and the player has then been told.
pub fn write_entries(entries: Map<Text, Progress>) -> Bool {
  @slot.set(entries)
  if @slot.has_failed { return false }
  @snapshot.text = Storage.get(:local, key)
  @snapshot.entries = Reading { chests: entries }
  true
}

// Deletes the listings that can't be read. Damaged text is replaced by what was kept of it, if
// there's room to set it aside. The next `refresh` finds these changes, as it would another tab's.
pub fn set_damage_aside(kept: Map<Text, Progress>) {
  for id in @snapshot.listings.unreadable { _ = Storage.set(:local, "{listing_prefix}{id}", none) }
  if @snapshot.entries.is_damaged and Storage.set(:local, unread_key, @snapshot.text) {
    _ = Storage.set(:local, key, json.encode(kept))
  }
}
