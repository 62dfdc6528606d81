// Keeps the garden in the browser, safe from a crash and from other windows.
//
// A slot is there as the page opens, and other windows hear of its changes. But it has no lock, and
// can take a minute to reach the disk. So each change is made during a transaction in IndexedDB,
// which serves as the lock, and which writes a copy of the garden to disk. Each copy has a higher
// revision than the last, and the slot is stamped with the revision that it has caught up with.
part of state

import browser
import json
import runs
import storage
import ./garden { Garden }
import ./starters

// The stamp is outside the garden, so a slot that an older version of the page has played on isn't
// taken to be behind.
const stamp_key = "windowsill.copy"

// The copy's two parts are stored under these.
const garden_key = "garden"
const revision_key = "number"

live slot = storage.slot("windowsill", starters.first_garden())
pub live garden: Garden = @slot.value
pub live is_save_unreadable = @slot.is_unreadable

// The stamp that this window wrote last.
var own_stamp = 0
var has_copy_failed = false

// A slot that fails has a notice of its own.
pub live is_save_at_risk = @has_copy_failed and not @slot.has_failed

// The lock is let go by itself, as soon as the page has nothing more to do with it.
data Lock { transaction: IDBTransaction, copies: IDBObjectStore, revision_on_disk: Int }

var lock: Lock? = none

// Makes a change to the newest garden, once this window has the lock. All the changes that are
// waiting then are made under that one lock, in order, so quick presses don't fall behind on a slow
// device.
fn change_garden<R: Owned>(make_change: pure fn(edit Garden) -> R) -> R {
  take_lock()
  await until not take_lock.running
  result = @slot.change(make_change)
  if @lock is some(lock) { write_copy(lock) } else { reassert_stamp() }
  result
}

// The slot can be behind the copy after a crash, and when another window has put its stamp back.
task catch_up { take_lock() }

live other_windows =
  storage.watch(stamp_key, on.outside_change: if read_stamp() < @own_stamp { take_lock() })

// A page that's closing can't wait, so it goes without the lock, and its changes go in the slot
// alone.
action take_lock() {
  skip if running

  @lock = await runs.race(() => await wait_for_lock(), () => await page_closes()) catch _ {
    @has_copy_failed = true
    none
  }
}

fn page_closes() -> Lock? {
  await Window.wait_for(["pagehide"])
  none
}

// Waits for each window that asked earlier, and catches the slot up with what they did.
fn wait_for_lock() -> Lock? {
  opening = window.indexed_db.open("windowsill")
  opening.on_upgradeneeded(_ => _ = opening.result?.as<IDBDatabase>()?.create_object_store("copy"))
  database = (await opening.finished())?.as<IDBDatabase>() else panic("opening gives a database")

  // Without a catch of its own, the browser's refusal would be a panic.
  transaction = database.transaction("copy", :readwrite, durability: :strict) catch e { fail e }

  // This takes effect once the transaction has ended.
  database.close()
  copies = transaction.object_store("copy")
  revision_on_disk = (await copies.get(revision_key).finished())?.as_text()?.to_int() else 0
  if revision_on_disk > read_stamp() {
    text = (await copies.get(garden_key).finished())?.as_text() else ""
    if json.try_decode<Garden>(text) is some(newest) {
      @slot.set(newest)
    } else {
      toasts.show("The latest changes to your garden couldn't be read.", kind: :error, duration: 0s)
    }

    write_stamp(revision_on_disk)
  }

  Lock { transaction, copies, revision_on_disk }
}

action write_copy(held: Lock) {
  overlap if running

  revision = max(held.revision_on_disk, read_stamp()) + 1
  write_stamp(revision)
  @has_copy_failed = not await commit(held, revision)
}

// Returns true once the copy is on disk.
fn commit(held: Lock, revision: Int) -> Bool {
  for (key, text) in [(garden_key, json.encode(@garden)), (revision_key, "{revision}")] {
    _ = held.copies.put(text, key) catch _ { return false }
  }

  await held.transaction.finished() catch _ { return false }
  true
}

fn read_stamp() -> Int { Storage.get(:local, stamp_key)?.to_int() else 0 }

fn write_stamp(revision: Int) {
  if not @slot.has_failed and Storage.set(:local, stamp_key, "{revision}") { @own_stamp = revision }
}

// A change that's made without the lock may overwrite one that this window hasn't heard of yet. It
// then hasn't heard of that one's stamp either, so writing the stamp that it sees puts the stamp
// back too. That tells the other window to restore its change from the copy.
fn reassert_stamp() {
  last_heard = read_stamp()
  write_stamp(last_heard)
}
