// Keeps the garden in the browser, safe from a crash and from other windows.
//
// A slot is there as the page opens, and other windows hear of its changes. But it has no lock, and
// can take a minute to reach the disk. So each change is made during a transaction in IndexedDB,
// which one window has at a time, and which writes a numbered copy of the garden to disk.
import browser
import json
import runs
import storage
import widgets/toasts
import ./garden { Garden }
import ./starters

// This holds the number of the last copy that the slot has caught up with. It's outside the garden,
// so a slot that an older version of the page has played on isn't taken to be behind.
const number_key = "windowsill.copy"

live slot = storage.slot("windowsill", starters.first_garden())
pub live garden: Garden = @slot.value
pub live is_unreadable = @slot.is_unreadable

var last_number = 0
var has_copy_failed = false

// A slot that fails has a notice of its own.
pub live is_at_risk = @has_copy_failed and not @slot.has_failed

// Makes a change to the newest garden, once it's this window's turn. A page that's closing can't
// wait for that, so its change goes in the slot alone.
pub fn change<R: Owned>(make_change: pure fn(edit Garden) -> R) -> R {
  turn = await runs.race(() => await take_turn(), () => await page_closes())
  result = @slot.change(make_change)
  if turn is some(held) {
    write_copy(held)
  } else {
    // If that overwrote another window's change, this puts the number back to match.
    set_slot_number(slot_number())
  }

  result
}

fn page_closes() -> Turn? {
  await Window.wait_for(["pagehide"])
  none
}

// The slot can be behind the copy after a crash, and when another window puts its number back.
task open_garden { catch_up() }

live other_windows =
  storage.watch(number_key, on.outside_change: if slot_number() < @last_number { catch_up() })

action catch_up() {
  overlap if running

  _ = await take_turn()
}

// A turn ends by itself, as soon as its holder waits for anything else.
data Turn { transaction: IDBTransaction, copies: IDBObjectStore, copy_number: Int }

// Waits for the turns that were asked for earlier, in any window, and catches the slot up with
// them.
fn take_turn() -> Turn? {
  turn = await begin_turn() catch _ {
    @has_copy_failed = true
    return none
  }

  turn
}

fn begin_turn() -> Turn {
  opening = window.indexed_db.open("windowsill")
  opening.on_upgradeneeded(_ => _ = opening.result?.as<IDBDatabase>()?.create_object_store("copy"))
  database = (await opening.finished())?.as<IDBDatabase>() else panic("opening gives a database")
  transaction = database.transaction("copy", :readwrite, durability: :strict) catch e { fail e }
  database.close()
  copies = transaction.object_store("copy")
  copy_number = (await copies.get("number").finished())?.as_text()?.to_int() else 0
  if copy_number > slot_number() {
    text = (await copies.get("garden").finished())?.as_text() else ""
    if json.try_decode<Garden>(text) is some(newest) {
      @slot.set(newest)
    } else {
      toasts.show("The latest changes to your garden couldn't be read.", kind: :error, duration: 0s)
    }

    set_slot_number(copy_number)
  }

  Turn { transaction, copies, copy_number }
}

action write_copy(turn: Turn) {
  overlap if running

  number = max(turn.copy_number, slot_number()) + 1
  set_slot_number(number)
  @has_copy_failed = not await commit(turn, number)
}

// Returns true once the copy is on disk.
fn commit(turn: Turn, number: Int) -> Bool {
  for (key, text) in [("garden", json.encode(@garden)), ("number", "{number}")] {
    _ = turn.copies.put(text, key) catch _ { return false }
  }

  await turn.transaction.finished() catch _ { return false }
  true
}

fn slot_number() -> Int { Storage.get(:local, number_key)?.to_int() else 0 }

fn set_slot_number(number: Int) {
  if not @slot.has_failed and Storage.set(:local, number_key, "{number}") { @last_number = number }
}
