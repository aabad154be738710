// Explains the rules in a few lines, and lists the keys.
import widgets/dialog
import widgets/shortcuts
import ../commands

pub view Help() {
  <dialog.Dialog class="help" aria-label="How it works" on.close={commands.set_help(false)}>
    <h2 tabindex="-1" autofocus>"How it works"</h2>
    <ul>
      <li>
        <b>"Groups take turns. "</b>
        "The link offers each slot to the next entry of the outline, and a group hands its turn on"
        " to its own next entry. So A followed by a group of B and C sends A B A C, over and over."
      </li>
      <li>
        <b>"Nesting sets the rate. "</b>
        "An entry in a group of 4, inside an outline of 6, gets 1/24 of the link. List a sensor"
        " again to give it more."
      </li>
      <li>
        <b>"Order sets the gap. "</b>
        "A gap runs from one reading to the next, even across the start line. On the lap, the"
        " longest is lined in white, and in red once a reading is overdue. In the table, it's the"
        " line across each sensor's lane."
      </li>
      <li><b>"A sensor passes "</b>"only if both its rate and its longest gap meet its needs."</li>
      <li>
        <b>"Import a list "</b>
        "takes a CSV file or pasted cells, headed sensor, min_rate_hz, max_gap_ms and, if you like,"
        " channel. Rows match sensors by name, and the others are new. Nothing changes until you"
        " agree to the preview. Export has the list too, with verdicts."
      </li>
      <li>
        <b>"Table size, "</b>
        "in Export, is for a radio that takes a fixed number of slots, from 1 to 10,000. The cycle"
        " repeats until the table is full, and blank means one cycle. If the last cycle is cut"
        " short, rates and gaps can change, so the figures, verdicts and suggestions all go by the"
        " table, as long as one cycle fits in it."
      </li>
    </ul>
    <shortcuts.Sheet commands={commands.all}/>
    <p class="muted">
      "While the focus is on a row of the outline, Delete and Ctrl+D (⌘D on a Mac) act on that row."
      " Elsewhere they act on the picked entry, unless a folded group hides it. In the outline, Alt,"
      " Shift and an arrow key move a row."
    </p>
    <footer><button on.click={commands.set_help(false)}>"Close"</button></footer>
  </dialog.Dialog>
}
