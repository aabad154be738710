// Takes a channel list as a file or as pasted cells, and imports it once the person agrees.
import browser
import icons { Icon }
import uploads
import extra/code_view
import widgets/dialog
import widgets/toasts
import ../rules/importing { Preview, TooMany }
import ../rules/list_reader { Unreadable }
import ../rules/matching { Faulty, FaultyRow }
import ../rules/plan { Plan }
import ../workspace
import ./import_preview { ImportPreview }
import ./import_words

const example = """
  channel,sensor,min_rate_hz,max_gap_ms
  21,Yaw rate,50,25
  ,Water temperature,0.5,2000
  """

type Reading = nothing | refused(Text) | faulty(List<FaultyRow>) | ready(Preview)

var is_open = false

pub fn import_list() { @is_open = true }

pub view ImportDialog() {
  if @is_open { <ImportForm/> }
}

fn reading_of(text: Str, plan: Plan, deletes_missing: Bool) -> Reading {
  if text.is_empty() { return :nothing }
  preview = importing.previewed(plan, list_reader.read_rows(text), deletes_missing) catch e {
    return match e {
      Unreadable(reason) => :refused(import_words.unreadable_text(reason))
      TooMany(excess) => :refused(import_words.too_many_text(excess.count))
      Faulty(faulty) => :faulty(faulty.rows)
    }
  }

  :ready(preview)
}

view ImportForm() {
  var text = ""
  var deletes_missing = false
  var is_file_unread = false

  // This is how things stood when the preview began, which it goes on showing.
  var plan = workspace.current
  var stamp = workspace.stamp

  live reading = if @is_file_unread {
    Reading.refused(import_words.unread_file)
  } else {
    reading_of(@text, @plan, @deletes_missing)
  }

  fn begin_preview(list: Text?) {
    (@text, @is_file_unread) = (list else "", list is none)
    (@plan, @stamp) = (workspace.current, workspace.stamp)
  }

  action open_file(file: File) {
    restart if running

    // An empty file is a list with no rows, and not a field that's still to be filled in.
    begin_preview((await Files.read_text(file)).map(list => if list == "" { "\n" } else { list }))
  }

  fn agree() {
    :ready(preview) = copy @reading else return
    @is_open = false
    if not workspace.adopt_over(@plan, @stamp, preview.outcome) { return }
    toasts.show(
      if preview.outcome == @plan { "The list changed nothing." } else { "The list is imported." }
    )
  }

  <dialog.Dialog class="import" aria-label="Import a list" on.close={@is_open = false}>
    <h2>"Import a list"</h2>
    <div class="stack body">
      <label>
        "Paste cells from a spreadsheet, with their headings"
        <textarea
          autofocus
          wrap="off"
          spellcheck="false"
          value={@text}
          on.input={begin_preview(value)}
        ></textarea>
      </label>
      <div class="row">
        <uploads.FileButton
          accept=".csv,.tsv,.txt"
          multiple={false}
          on.files={for file in value { open_file(file) }}
        >
          <Icon name={icons.folder_open}/>"Choose a CSV file"
        </uploads.FileButton>
        <label>
          <input type="checkbox" checked={edit @deletes_missing}/>
          "Delete sensors that are missing from the list"
        </label>
      </div>
      match @reading {
        :nothing => <Example/>
        :refused(reason) => {
          <p class="alert danger" role="alert">{reason}</p>
          <Example/>
        }
        :faulty(rows) => <Faults rows={rows}/>
        :ready(preview) => <ImportPreview
          plan={@plan}
          preview={preview}
          deletes_missing={@deletes_missing}
        />
      }
    </div>
    <footer>
      <button on.click={@is_open = false}>"Cancel"</button>
      <button class="primary" disabled={@reading is not :ready(_)} on.click={agree()}>
        "Import"
      </button>
    </footer>
  </dialog.Dialog>
}

view Example() {
  <code_view.Code text={example} language="csv" title="An example" line_numbers={false}/>
  <p class="muted">
    "Rows match sensors by name. The channel is optional, and other columns are ignored."
    " You'll see what would change before anything does."
  </p>
}

view Faults(rows: [FaultyRow]) {
  <p class="alert danger" role="alert">
    "{rows.size.with_noun("row has a fault", "rows have faults")}, so nothing can be imported."
  </p>
  <ul class="faults">
    for row in rows {
      <li><b>"Row {row.number}: "</b>{row.faults.map(import_words.fault_text).join(" ")}</li>
    }
  </ul>
}
