// Keeps the garden in the browser, safe from a crash and from other windows.
//
// A slot is there as the page opens, and other windows hear of its changes. But it has no lock, and
// can take a minute to reach the disk. So each change is made during a transaction in IndexedDB,
// which one window has at a time, and which writes a numbered copy of the garden to disk.
part of state

import browser
import json
import runs
import storage
import ./garden { Garden }
import ./starters

// This holds the number of the last copy that the slot has caught up with. It's outside the garden,
// so a slot that an older version of the page has played on isn't taken to be behind.
const number_key = "windowsill.copy"

live slot = storage.slot("windowsill", starters.first_garden())
pub live garden: Garden = @slot.value
pub live is_save_unreadable = @slot.is_unreadable

var last_number = 0
var has_copy_failed = false

// A slot that fails has a notice of its own.
pub live is_save_at_risk = @has_copy_failed and not @slot.has_failed

// A turn ends by itself, as soon as the page has nothing more to do in it.
data Turn { transaction: IDBTransaction, copies: IDBObjectStore, copy_number: Int }

var turn: Turn? = none

// Makes a change to the newest garden, once it's this window's turn. All the changes that are
// waiting then are made in that turn, in order, so quick presses don't fall behind on a slow
// device.
fn change_garden<R: Owned>(make_change: pure fn(edit Garden) -> R) -> R {
  take_turn()
  await until not take_turn.running
  result = @slot.change(make_change)
  if @turn is some(turn) {
    write_copy(turn)
  } else {
    // If that overwrote another window's change, this puts the number back to match.
    set_slot_number(slot_number())
  }

  result
}

// The slot can be behind the copy after a crash, and when another window puts its number back.
task catch_up { take_turn() }

live other_windows =
  storage.watch(number_key, on.outside_change: if slot_number() < @last_number { take_turn() })

// A page that's closing can't wait, so it goes without a turn, and its changes go in the slot
// alone.
action take_turn() {
  skip if running

  @turn = await runs.race(() => await begin_turn(), () => await page_closes()) catch _ {
    @has_copy_failed = true
    none
  }
}

fn page_closes() -> Turn? {
  await Window.wait_for(["pagehide"])
  none
}

// Waits for the turns that any window asked for earlier, and catches the slot up with them.
fn begin_turn() -> Turn? {
  opening = window.indexed_db.open("windowsill")
  opening.on_upgradeneeded(_ => _ = opening.result?.as<IDBDatabase>()?.create_object_store("copy"))
  database = (await opening.finished())?.as<IDBDatabase>() else panic("opening gives a database")

  // Without a catch of its own, the browser's refusal would be a panic.
  transaction = database.transaction("copy", :readwrite, durability: :strict) catch e { fail e }

  // This takes effect once the transaction has ended.
  database.close()
  copies = transaction.object_store("copy")
  copy_number = (await copies.get("number").finished())?.as_text()?.to_int() else 0
  if copy_number > slot_number() {
    text = (await copies.get("garden").finished())?.as_text() else ""
    if json.try_decode<Garden>(text) is some(newest) {
      @slot.set(newest)
    } else {
      toasts.show("The latest changes to your garden couldn't be read.", kind: :error, duration: 0s)
    }

    set_slot_number(copy_number)
  }

  Turn { transaction, copies, copy_number }
}

action write_copy(held: Turn) {
  overlap if running

  number = max(held.copy_number, slot_number()) + 1
  set_slot_number(number)
  @has_copy_failed = not await commit(held, number)
}

// Returns true once the copy is on disk.
fn commit(held: Turn, number: Int) -> Bool {
  for (key, text) in [("garden", json.encode(@garden)), ("number", "{number}")] {
    _ = held.copies.put(text, key) catch _ { return false }
  }

  await held.transaction.finished() catch _ { return false }
  true
}

fn slot_number() -> Int { Storage.get(:local, number_key)?.to_int() else 0 }

fn set_slot_number(number: Int) {
  if not @slot.has_failed and Storage.set(:local, number_key, "{number}") { @last_number = number }
}
