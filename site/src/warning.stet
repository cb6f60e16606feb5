// The warning that some of the save couldn't be read. It shows in every tab until one dismisses it.
import ./store

// This is set while the warning has outlasted its damage. It begins with the store's key, so that
// saves.stet hears when another tab changes it.
const key = "progress.warning"

pub var is_showing = store.is_damaged or is_kept()

// Damage that couldn't be set aside stays dismissed until something in storage changes.
pub fn follow_the_store(has_changed: Bool) {
  @is_showing = if store.is_damaged { @is_showing or has_changed } else { is_kept() }
}

// Makes it outlast the damage, which is about to be set aside.
pub fn keep() {
  if @is_showing { _ = Storage.set(:local, key, "yes") }
}

pub fn dismiss() {
  @is_showing = false
  _ = Storage.set(:local, key, none)
}

fn is_kept() -> Bool { Storage.get(:local, key) is not none }
