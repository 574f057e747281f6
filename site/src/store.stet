// The open book, which is saved in the browser at every change, and the way back through its
// changes.
import locale
import storage
import time
import extra/text_order { sort_key }
import extra/undo { History }
import widgets/dialog
import widgets/toasts
import ./error_toast { show_error }
import ./example { example_book }
import ./rules/audit { Audit }
import ./rules/book { Book, read_book }
import ./rules/finding { FindingId }
import ./rules/nesting { ComponentId }
import ./rules/refusal { Refusal }
import ./rules/topic { Topic }

pub const storage_key = "book"

// Undo would erase another tab's work, so a change from outside empties the history.
live slot = storage.slot(
  storage_key,
  example_book(),
  from_text: read_book,
  shows_notice: false,
  on.outside_change: @history.clear(),
)

// After a failed save, this tab stops following the others. `replaceable` is then what was stored
// at that moment, or what she has since agreed to replace. If anything else is stored, her changes
// wait in `held_back`.
var replaceable: Text? = none
var held_back: Book? = none

pub live book = @held_back else @slot.value
pub live is_unreadable = @slot.is_unreadable
pub live is_unsaved = @slot.has_failed
pub live audit = @book.audit
pub live checklist = @audit.checklist()
pub live components = components_by_name(@audit)

pub live open_faults = worst_first(@audit, @audit.open_findings())

// Of those that are as bad as each other, the ones on the most pages come first.
pub fn worst_first(of: Audit, faults: [FindingId]) -> List<FindingId> {
  faults.sorted_by(id => (Int(of.findings[id].fault.severity), -of.pages_today(id).size))
}

pub fn components_by_name(of: Audit) -> List<ComponentId> {
  of.components.keys().sorted_by(id => sort_key(of.components[id].name))
}

// `made_by` names the change that led to this version, so that Undo can say what it took back.
data Version { book: Book, made_by: Text }

var history = History<Version>.new(max_steps: 100)
var last_change = ""

pub live can_undo = @history.can_undo()
pub live can_redo = @history.can_redo()

// Another tab may have saved a moment ago. After a failed save, though, this copy is the newer.
fn catch_up() {
  if not @slot.has_failed { @slot.read_again() }
}

// Whether something that was begun when the book was `seen` can still go ahead.
pub fn still_stands(about: Topic, seen: Book) -> Bool {
  catch_up()
  about.still_stands(seen, @book)
}

// Asks before something is erased. A yes counts only for the book that she was asked about.
pub fn confirm(about: Topic, question: Str, detail: Str, accept: Str) -> Bool {
  seen = copy @book
  if not await dialog.confirm(question, detail, accept: accept, is_destructive: true) {
    return false
  }

  if still_stands(about, seen) { return true }
  show_error(Refusal.out_of_date.message)
  false
}

// Makes one change that can be undone, or none of it if it's refused. `label` says what it is, as
// in "record a retest".
pub fn change<R: Owned>(label: Str, make: fn(edit Book) -> R fails Refusal) -> R fails Refusal {
  catch_up()
  var changed = copy @book
  made = make(edit changed)
  if changed != @book {
    @history.record(Version { book: @book, made_by: @last_change })
    save(Version { book: changed, made_by: label })
  }

  made
}

// The same for a control that has no form in which to show a refusal. Returns whether it was made.
pub fn attempt(label: Str, make: fn(edit Book) fails Refusal) -> ignorable Bool {
  change(label, make) catch refusal {
    show_error(refusal.message)
    return false
  }

  true
}

pub fn undo() {
  catch_up()
  var version = Version { book: @book, made_by: @last_change }
  if not @history.undo(edit version) { return }
  toasts.show("Undone: {@last_change}")
  save(version)
}

pub fn redo() {
  catch_up()
  var version = Version { book: @book, made_by: @last_change }
  if not @history.redo(edit version) { return }
  toasts.show("Redone: {version.made_by}")
  save(version)
}

fn save(version: Version) {
  @last_change = version.made_by
  if is_overtaken() {
    @held_back = version.book
    ask_to_replace()
  } else {
    write(version.book)
  }
}

// Whether another tab has saved something that this one hasn't taken in, and won't.
fn is_overtaken() -> Bool {
  @slot.has_failed and Storage.get(:local, storage_key) is some(stored) and stored != @replaceable
}

action ask_to_replace() {
  skip if running

  detail = "Another tab has saved since this one couldn't, and the browser keeps one book. If you cancel, this tab's book stays on the screen, unsaved, and you can save it to a file."
  while is_overtaken() {
    asked_about = Storage.get(:local, storage_key)
    if not await confirm(:storage, "Replace what another tab has saved?", detail, "Replace it") {
      return
    }

    @replaceable = asked_about
  }

  write(@book)
}

fn write(latest: Book) {
  @slot.set(latest)
  @held_back = none
  if @slot.has_failed { @replaceable = Storage.get(:local, storage_key) }
}

pub fn today() -> time.Date { locale.local_date(Clock.now()) else time.date(Clock.now()) }
