// The book as this browser has it, and today's date.
import json
import locale
import storage
import time
import extra/undo
import widgets/dialog
import widgets/toasts
import ./book { Book, Refusal }
import ./days { Day }
import ./report
import ./sample
import ./undoing { risky_removal }
import ./words

const storage_key = "collar-book"

pub var today = local_day()

var history = undo.History<Book>.new(max_steps: 50)

// Undo saves a whole book, so after another tab's change it would erase that tab's work.
live slot = storage.slot(storage_key, sample.book_for(@today), on.outside_change: @history.clear())

pub live book = @slot.value
pub live is_sample = @slot.found is none
pub live is_unreadable = @slot.is_unreadable
pub live can_undo = @history.can_undo()
pub live can_redo = @history.can_redo()
pub live reports = report.reports(@book, @today)

// The deployments that haven't been recovered.
pub live out = @reports.filter(it => it.standing != :recovered)

// A change that's refused leaves the book as it was.
pub fn change<R: Owned, E>(make_change: pure fn(edit Book) -> R fails E) -> R fails E {
  (before, outcome) = @slot.change(newest => {
    before = copy newest
    (before, make_change(edit newest))
  })

  @history.record(before)
  outcome
}

// Makes a change, and tells the person how it went.
pub fn apply(done: Str, make_change: pure fn(edit Book) fails Refusal) -> ignorable Bool {
  change(make_change) catch refusal {
    toasts.show(words.refusal(refusal), kind: :error)
    return false
  }

  toasts.show(done)
  true
}

// A book that can't be read is given as it was saved, so that someone can mend it.
pub fn backup() -> Text {
  @slot.read_again()
  if @is_unreadable and Storage.get(:local, storage_key) is some(saved) { return saved }
  json.encode(@book)
}

// A tab that was frozen hasn't heard what other tabs saved meanwhile, so it has to look.
fn is_up_to_date(shown: Book) -> Bool {
  @slot.read_again()
  if @book == shown { return true }
  toasts.show("Another tab has changed the book, so this was left as it is.", kind: :error)
  false
}

fn turn(edit version: Book, is_back: Bool) -> ignorable Bool {
  if is_back { @history.undo(edit version) } else { @history.redo(edit version) }
}

action step(is_back: Bool) {
  skip if running

  shown = copy @book
  var next = copy shown
  if not (is_up_to_date(shown) and turn(edit next, is_back)) { return }
  if risky_removal(shown, next, @today) is some(removal) {
    // The history has to stay where it was until there's a yes.
    turn(edit next, not is_back)
    is_sure = await dialog.confirm(
      "Remove {removal.animal}'s change to {removal.change.schedule.name}?",
      detail: words.warning(removal.harm),
      accept: "Remove",
      is_destructive: true,
    )

    if not (is_sure and is_up_to_date(shown) and turn(edit next, is_back)) { return }
  }

  @slot.set(next)
  toasts.show(if is_back { "Undid the last change." } else { "Made the change again." })
}

pub fn step_back() { step(true) }

pub fn step_forward() { step(false) }

fn local_day() -> Day {
  now = Clock.now()
  Day.of((locale.local_date(now) else time.date(now)).day_number())
    else panic("this device's clock is set outside 1990 to 2099")
}

// A page that's left open overnight has to move on to the new day.
task follow_the_date {
  loop {
    await sleep(1m)
    @today = local_day()
  }
}
