// What the forms share: their dialog, and the way that they say what's wrong.
import unicode
import widgets/dialog
import widgets/toasts
import ./book { Book, Refusal }
import ./store
import ./words

// Something that the person has to put right before a form can be saved.
pub data Problem { message: Text }

// The form that a screen has open. With no `id` it adds a record, which starts out as `like`.
pub data Editing<T> { id: Int?, like: T? }

pub fn needed<T: Owned>(take entry: T?, what: Str) -> T {
  entry else fail Problem { message: "Enter {what}." }
}

pub fn needed_text(entry: Str, what: Str) -> Text {
  trimmed = unicode.trim(entry)
  if trimmed.is_empty() { fail Problem { message: "Enter {what}." } }
  trimmed
}

// A low and a high figure, as they stand in a form.
pub data Bounds<T> { low: T? = none, high: T? = none }

pub fn Bounds.checked<T: Ordered + Copy + Owned>(self, what: Str) -> (T, T) {
  (low, high) = (needed(@low, "a low figure for {what}"), needed(@high, "a high figure for {what}"))
  if high < low {
    fail Problem { message: "The low figure for {what} is above the high one." }
  }

  (low, high)
}

// A refusal is shown in the form, which stays open.
pub fn save<R: Owned>(done: Str, make_change: pure fn(edit Book) -> R fails Refusal) -> R
    fails Problem {
  outcome = store.change(make_change) catch refusal {
    fail Problem { message: words.refusal(refusal) }
  }

  toasts.show(done)
  outcome
}

// A click outside doesn't close this, so a stray one can't lose what's been typed.
pub view FormDialog(
  title: Str,
  problem: Text?,
  on.save,
  on.close,
  children: view(),
  is_wide: Bool = false,
) {
  <dialog.AlertDialog
    aria-label={title}
    class="form-dialog"
    class.wide={is_wide}
    on.close={on.close()}
  >
    <form on.submit={on.save()}>
      <h2>{title}</h2>
      children()
      if problem is some(message) { <p class="alert danger" role="alert">{message}</p> }
      <footer>
        <button type="button" on.click={on.close()}>"Cancel"</button>
        <button class="primary">"Save"</button>
      </footer>
    </form>
  </dialog.AlertDialog>
}
