// The book as this browser has it, and today's date.
import locale
import storage
import time
import widgets/toasts
import ./book { Book, Refusal }
import ./days { Day }
import ./report
import ./sample
import ./words

pub var today = local_day()

live slot = storage.slot("collar-book", sample.book_for(@today))

pub live book = @slot.value
pub live reports = report.reports(@book, @today)

// The deployments that haven't been recovered.
pub live out = @reports.filter(it => it.standing != :recovered)

// A change that's refused leaves the book as it was.
pub fn change<R: Owned>(make_change: pure fn(edit Book) -> R fails Refusal) -> R fails Refusal {
  @slot.change(make_change)
}

// Makes a change, and tells the person how it went.
pub fn apply(done: Str, make_change: pure fn(edit Book) fails Refusal) -> ignorable Bool {
  change(make_change) catch refusal {
    toasts.show(words.refusal(refusal), kind: :error)
    return false
  }

  toasts.show(done)
  true
}

fn local_day() -> Day {
  now = Clock.now()
  Day.of((locale.local_date(now) else time.date(now)).day_number())
    else panic("this device's clock is set outside 1990 to 2099")
}

// A page that's left open overnight has to move on to the new day.
task follow_the_date {
  loop {
    await sleep(1m)
    @today = local_day()
  }
}
