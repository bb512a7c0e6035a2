// The book as a whole: backing it up, restoring it, and starting again.
import browser
import icons { Icon }
import json
import router
import uploads
import widgets/dialog
import widgets/menus
import ./book { Book }
import ./days { Day, date_of }
import ./forms { Problem }
import ./sample
import ./store

// Undo doesn't outlast a reload, so nothing replaces a whole book without asking.
action offer_to_replace(replacement: Book, question: Text, accept: Text, done: Text) {
  skip if running

  detail = "This replaces every collar, battery, schedule and deployment in this browser's book."
  if await dialog.confirm(question, detail: detail, accept: accept, is_destructive: true) {
    store.apply(done, book => book = copy replacement)
    router.push("?")
  }
}

fn start_empty() {
  offer_to_replace(Book(), "Start an empty book?", "Start empty", "Started an empty book.")
}

fn load_sample() {
  offer_to_replace(
    sample.book_for(store.today),
    "Load the sample book?",
    "Load the sample",
    "Loaded the sample.",
  )
}

fn download_backup() {
  Files.download(File([store.backup()], "collar-book-{date_of(store.today)}.json"))
}

pub view BookMenu() {
  var is_restoring = false

  <menus.Menu class="ghost icon" aria-label="This book" data-tip="This book">
    view label() { <Icon name={icons.book_open}/> }
    <menus.MenuItem on.click={download_backup()}>"Download a backup"</menus.MenuItem>
    <menus.MenuItem on.click={@is_restoring = true}>"Restore a backup"</menus.MenuItem>
    <menus.MenuItem on.click={load_sample()}>"Load the sample book"</menus.MenuItem>
    <menus.MenuItem class="danger" on.click={start_empty()}>"Start an empty book"</menus.MenuItem>
  </menus.Menu>
  if @is_restoring { <RestoreDialog on.close={@is_restoring = false}/> }
}

fn read_backup(text: Str, today: Day) -> Book fails Problem {
  refused = "That backup can't be restored."
  found = json.decode<Book>(text) catch error {
    // A rule about all of a battery's readings is reported at the battery, in its own words.
    message = if error.has_own_message() and "{error.reason}".contains("reading") {
      "{refused} {error.reason}"
    } else if error.path.contains("readings") {
      "{refused} Each reading needs a real day, and figures in whole mAh with the low one no higher than the high."
    } else {
      "That file isn't a backup of a collar book."
    }

    fail Problem { message }
  }

  // The book that's saved here isn't held to this, since it has to open if the clock is put back.
  for _, battery in found.batteries {
    if battery.is_read_after(today) {
      fail Problem {
        message: "{refused} Battery {battery.serial} has a reading for a day after today.",
      }
    }
  }

  found
}

view RestoreDialog(on.close) {
  var problem: Text? = none

  action restore(file: File) {
    restart if running

    text = await Files.read_text(file)
    @problem = none
    found = read_backup(text else "", store.today) catch refusal {
      @problem = refusal.message
      return
    }

    count = found.deployments.size.with_noun("deployment", "deployments")
    offer_to_replace(
      found,
      "Restore this backup, with its {count}?",
      "Restore",
      "Restored the backup.",
    )
    await on.close()
  }

  <dialog.Dialog aria-label="Restore a backup" on.close={on.close()}>
    <uploads.DropZone class="stack" on.files={if value.first() is some(file) { restore(file) }}>
      <h2>"Restore a backup"</h2>
      <p>"Choose a backup that this page made, or drop it here."</p>
      if @problem is some(message) { <p class="alert danger" role="alert">{message}</p> }
      <div class="row">
        <uploads.FileButton
          class="primary"
          accept=".json"
          multiple={false}
          on.files={if value.first() is some(file) { restore(file) }}
        >
          "Choose a file"
        </uploads.FileButton>
        <button on.click={on.close()}>"Cancel"</button>
      </div>
    </uploads.DropZone>
  </dialog.Dialog>
}

// The sample stands in until something is saved, and mustn't be taken for someone's own records.
pub view BookNotice() {
  if store.is_unreadable {
    <p class="alert danger notice" role="alert">
      "The book that's saved in this browser couldn't be read, so this is the sample, and any change will replace it. Download it first, and then restore a backup if you have one. "
      <button class="link" on.click={download_backup()}>"Download it as it is"</button>
    </p>
  } else if store.is_sample {
    <p class="notice">
      "This is a sample book, with made-up figures. What you enter stays in this browser. "
      <button class="link" on.click={start_empty()}>"Start my own"</button>
    </p>
  }
}
