// The dialog in which someone pastes events or opens a file, and sees how it will be read.
import icons { Icon }
import uploads
import widgets/dialog
import ../input/event_log { EventLog }
import ../input/format { has_header, overlong_lines }
import ../input/reasons { summarize }
import ../state/draft
import ../state/session
import ./figures { counted, utc_text }
import ./format_fields { FormatFields }

const most_reasons = 50

const example = """
  visitor,time,page
  a1,2026-12-03 09:00,/product
  a1,2026-12-03 09:02,/shipping
  a1,2026-12-03 09:04,/cart
  a1,2026-12-03 09:07,/order-confirmed
  b2,2026-12-03 09:01,/cart
  b2,2026-12-03 09:03,/shipping
  b2,2026-12-03 18:30,/cart
  b2,2026-12-03 18:33,/order-confirmed
  b2,2026-12-03 18:35,/shipping
  """

pub view ImportDialog(on.close) {
  live is_blank = draft.file is none and draft.pasted.is_blank()

  <dialog.Dialog class="import" aria-label="Use your own events" on.close={on.close()}>
    <form
      on.submit={
        session.load_draft()
        on.close()
      }
    >
      <hgroup>
        <h2>"Use your own events"</h2>
        <p>
          "Each line needs an anonymous visitor, a time and a page. Nothing leaves your browser."
        </p>
      </hgroup>
      <uploads.DropZone class="source" on.files={open_first(value)}>
        <TextOrFile/>
        <div class="row">
          <uploads.FileButton
            accept=".csv,.tsv,.txt,text/*"
            multiple={false}
            on.files={open_first(value)}
          >
            <Icon name={icons.file_up}/>"Open a file"
          </uploads.FileButton>
          if @is_blank {
            <button type="button" class="ghost" on.click={draft.paste(example)}>
              "Show an example"
            </button>
          }
        </div>
      </uploads.DropZone>
      if draft.file_problem is some(problem) { <p class="alert danger" role="alert">{problem}</p> }
      if not @is_blank {
        <FormatFields/>
        <Preview log={draft.log}/>
      }
      <footer>
        <button type="button" on.click={on.close()}>"Cancel"</button>
        <button class="primary" disabled={draft.log.events.is_empty() or draft.open_file.running}>
          "Explore these events"
        </button>
      </footer>
    </form>
  </dialog.Dialog>
}

fn open_first(files: [File]) {
  if files.first() is some(file) { draft.open_file(file) }
}

// Cells that are copied from a spreadsheet come with a picture of themselves. The drop zone would
// take that as a file in place of the text, so the field keeps its pastes to itself.
view TextOrFile() {
  if draft.file is some(file) {
    <p class="file">
      <Icon name={icons.file_text}/>
      <b>{file.name}</b>
      <button type="button" class="ghost small" on.click={draft.close_file()}>"Remove file"</button>
    </p>
  } else {
    <textarea
      aria-label="Page events"
      placeholder="Paste from a spreadsheet or a CSV export, or drop a file here."
      spellcheck="false"
      autofocus
      value={draft.pasted}
      on.input={draft.paste(value)}
      on.paste={event.stop_propagation()}
    ></textarea>
  }
}

view Preview(log: EventLog) {
  live reasons = summarize(log.skipped, most_reasons)
  live overlong = overlong_lines(draft.rows)

  <div class="preview" role="status">
    if log.events.first() is some(first) {
      <p class="read">
        <b>"{counted(log.events.size, "page event")} read."</b>
        " The first is visitor {first.visitor} viewing {first.page} on {utc_text(first.time)} UTC."
      </p>
    } else {
      <p class="read">
        <b>"No page events yet."</b>" A line should look like a1,2026-12-03 09:00,/cart"
      </p>
    }
    if has_header(draft.rows) {
      <p class="muted">
        "Line {draft.rows[0].line} has no time in it, so it's taken as the columns' names."
      </p>
    }
    if @overlong.first() is some(line) {
      <p class="alert warning overlong">
        <b>
          "{counted(@overlong.size, "line")} {if @overlong.size == 1 { "has" } else { "have" }}"
          " more cells than the header (first, line {line.with_commas()})."
        </b>
        " A comma inside a cell needs quotes round it, or the later columns shift."
      </p>
    }
    if not log.skipped.is_empty() {
      <div class="alert warning skipped">
        <b>"{counted(log.skipped.size, "line")} will be left out."</b>
        <ul>
          for reason in @reasons.listed {
            <li>
              "{counted(reason.count, "line")} with {reason.fault.text()}"
              " (first, line {reason.line.with_commas()})"
            </li>
          }
          if @reasons.other_lines > 0 {
            <li>"{counted(@reasons.other_lines, "line")} for other reasons"</li>
          }
        </ul>
      </div>
    }
  </div>
}
