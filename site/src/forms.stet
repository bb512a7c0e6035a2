// What the forms share: their dialog, and the way that they say what's wrong.
import browser
import unicode
import widgets/dialog
import widgets/toasts
import ./book { Book, Refusal }
import ./store
import ./words

// Something that the person has to put right before a form can be saved.
pub data Problem { message: Text }

// The form that a screen has open. With no `id` it adds a record, which starts out as `like`.
pub data Editing<T> { id: Int?, like: T? }

pub fn needed<T: Owned>(take entry: T?, what: Str) -> T {
  entry else fail Problem { message: "Enter {what}." }
}

pub fn needed_text(entry: Str, what: Str) -> Text {
  trimmed = unicode.trim(entry)
  if trimmed.is_empty() { fail Problem { message: "Enter {what}." } }
  trimmed
}

// A low and a high figure, as they stand in a form.
pub data Bounds<T> { low: T? = none, high: T? = none }

pub fn Bounds.checked<T: Ordered + Copy + Owned>(self, what: Str) -> (T, T) {
  (low, high) = (needed(@low, "a low figure for {what}"), needed(@high, "a high figure for {what}"))
  if high < low {
    fail Problem { message: "The low figure for {what} is above the high one." }
  }

  (low, high)
}

// `find` gives the form's record, and `opened` is what it gave as the form opened. A form saves
// every field, so it would wipe whatever has changed since.
pub fn try_to_save<T: Equal + Owned, R: Owned>(
  done: Str,
  opened: T?,
  find: pure fn(Book) -> T?,
  make_change: pure fn(edit Book) -> R fails Refusal,
) -> R fails Refusal {
  outcome = store.change(book => {
    if find(book) is some(record) and opened != record { fail Refusal.changed_meanwhile }
    make_change(edit book)
  })

  toasts.show(done)
  outcome
}

// The same, for a form that never asks for a yes. Any refusal is shown in the form, which stays
// open.
pub fn save<T: Equal + Owned, R: Owned>(
  done: Str,
  opened: T?,
  find: pure fn(Book) -> T?,
  make_change: pure fn(edit Book) -> R fails Refusal,
) -> R fails Problem {
  try_to_save(done, opened, find, make_change) catch refusal {
    fail Problem { message: words.refusal(refusal) }
  }
}

// A field whose text doesn't fit its type stops its form, but by itself says only that it isn't
// valid. So each one has a `data-takes` to say instead. This returns what the first of them says.
fn explain_misfit(form: HTMLElement) -> Text? {
  field = try form.query_selector("input:invalid")?.as<HTMLInputElement>()

  // An entry such as 1,000 may well be in range, and already has a better explanation.
  is_ambiguous = field.validation_message.starts_with("That could be two numbers")
  if field.validity.custom_error
      and not is_ambiguous
      and field.get_attribute("data-takes") is some(takes) {
    field.set_custom_validity(takes)
  }

  field.validation_message
}

// A click outside doesn't close this, so a stray one can't lose what's been typed.
pub view FormDialog(
  title: Str,
  problem: Text?,
  on.save,
  on.close,
  children: view(),
  is_wide: Bool = false,
  can_save: Bool = true,
) {
  var misfit: Text? = none

  fn watch_fields(form: HTMLElement) {
    form.on_invalid(_ => @misfit = explain_misfit(form), capture: true)
  }

  <dialog.AlertDialog
    aria-label={title}
    class="form-dialog"
    class.wide={is_wide}
    on.close={on.close()}
  >
    <form
      on.mount={watch_fields(element)}
      on.submit={
        @misfit = none
        on.save()
      }
    >
      <h2>{title}</h2>
      children()
      if (@misfit else problem) is some(message) {
        <p class="alert danger" role="alert">{message}</p>
      }
      <footer>
        <button type="button" on.click={on.close()}>"Cancel"</button>
        <button class="primary" disabled={not can_save}>"Save"</button>
      </footer>
    </form>
  </dialog.AlertDialog>
}
