// Takes many readings at once, and says how that went.
import unicode
import widgets/dialog
import ./book { Book }
import ./forms { FormDialog }
import ./paste { BadLine, Fault, Placed }
import ./store
import ./words

// `misfits` has a sentence for each saved reading that doesn't fit.
data Receipt { count: Int, misfits: List<Text> }

fn receipt_for(book: Book, saved: [Placed]) -> Receipt {
  var misfits = Map<(Int, Int), Text>()
  for battery_id in Set.of(saved.map(it => it.battery_id)) {
    for it in book.readings_of(battery_id) {
      if it.misfit is some(misfit) {
        misfits[(battery_id, it.reading.day())] = words.misfit(misfit)
      }
    }
  }

  Receipt {
    count: saved.size,
    misfits: saved.filter_map(it => {
      misfit = try misfits.get((it.battery_id, it.reading.day()))
      "{book.collars[it.collar_id].serial}: {words.reading(it.reading)} is {misfit}."
    }),
  }
}

fn explain(fault: Fault) -> Text {
  match fault {
    :not_four_fields => "It needs four fields: the collar's serial, the day, low and high."
    :no_such_collar => "There's no such collar."
    :not_a_day => "The day has to be a real one, written as in 2027-05-20."
    :not_whole_mah =>
      "Each figure has to be whole mAh, in plain digits, from 0 to the battery's rating."
    :low_above_high => "The low figure is above the high one."
    :collar_not_out => "The collar wasn't out on that day."
    :refused(refusal) => words.refusal(refusal)
  }
}

pub view PasteForm(on.close) {
  var text = ""
  var problem: Text? = none
  var bad_lines: List<BadLine> = []
  var receipt: Receipt? = none

  fn save() {
    (pasted, today) = (copy @text, store.today)
    @bad_lines = []
    if unicode.trim(pasted).is_empty() {
      @problem = "Paste at least one reading."
      return
    }

    saved = store.change(book => paste.save_all(edit book, pasted, today)) catch bad {
      @problem = "Nothing was saved, since {bad.lines.size.with_noun("line is", "lines are")} bad."
      @bad_lines = bad.lines
      return
    }

    @receipt = receipt_for(store.book, saved)
  }

  if @receipt is some(it) {
    <ReceiptDialog receipt={it} on.close={on.close()}/>
  } else {
    <FormDialog title="Paste readings" problem={@problem} on.save={save()} on.close={on.close()}>
      <label>
        "Readings, one to a line"
        <textarea
          spellcheck="false"
          wrap="off"
          placeholder="C-1, 2027-05-20, 4000, 4200"
          value={edit @text}
        ></textarea>
      </label>
      <small class="muted">
        "Give the collar's serial, the day, and the low and high figures in mAh, with commas or tabs between. Each goes to the battery that was in that collar on that day."
      </small>
      if not @bad_lines.is_empty() {
        <ul class="lines danger" aria-label="Bad lines" tabindex="0">
          for line in @bad_lines { <li>"Line {line.number}: {explain(line.fault)}"</li> }
        </ul>
      }
    </FormDialog>
  }
}

view ReceiptDialog(receipt: Receipt, on.close) {
  <dialog.Dialog aria-label="Readings saved" class="form-dialog" on.close={on.close()}>
    <div class="stack">
      <h2>"Saved {receipt.count.with_noun("reading", "readings")}"</h2>
      if receipt.misfits.is_empty() {
        <p>
          if receipt.count == 1 { "It fits." } else { "They all fit." }
        </p>
      } else {
        <p class="warning">
          "{receipt.misfits.size.with_noun("reading doesn't", "readings don't")} fit."
        </p>
        <ul class="lines" aria-label="Readings that don't fit" tabindex="0">
          for i, sentence in receipt.misfits key i { <li>{sentence}</li> }
        </ul>
      }
      <div class="row">
        <button class="primary end" autofocus on.click={on.close()}>"Done"</button>
      </div>
    </div>
  </dialog.Dialog>
}
