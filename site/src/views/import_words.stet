// How the page says what's wrong with a list.
import ../rules/list_reader { Unreadable }
import ../rules/matching { Fault }
import ../rules/outline { max_name_length }
import ../rules/plan { max_sensors }
import ./words

pub const unread_file = "That file isn't UTF-8 text. Save it as \"CSV UTF-8\", or paste its cells."

pub fn unreadable_text(reason: Unreadable) -> Text {
  match reason {
    :missing(headings) => "The list has no {headings.map(it => it.name).join(" or ")} heading."
    :repeated(heading) => "The list has the {heading.name} heading more than once."
    :unclosed_quote(row) => "Row {row} has a quote that isn't closed."
    :quoted_tab(row) => "Row {row} has a quoted cell that holds a tab, so it's unclear where its"
      + " cells end. Take out the quote or the tab, or save the list as a CSV file."
    :stray_return(row) => "Row {row} has another kind of line end. Save the list again."
    :no_rows => "The list has no sensor rows."
  }
}

pub fn too_many_text(count: Size) -> Text {
  "That would make {count.with_commas()} sensors, and a plan can have {max_sensors}."
}

pub fn fault_text(fault: Fault) -> Text {
  match fault {
    :extra_cell => "It has a filled cell beyond the headings."
    :name(problem) => words.name_fault_text(problem)
    :long_name => "A name can have {max_name_length} characters."
    :repeated_name(row) => "Row {row} has that name."
    :rate => "min_rate_hz: {words.rate_rule}"
    :gap => "max_gap_ms: {words.gap_rule}"
    :not_a_channel => words.channel_rule
    :not_its_channel(sensor) => "{sensor.name} is on channel {sensor.channel()}."
    :refused_channel(channel, problem) => words.channel_fault_text(channel, problem)
    :repeated_channel(row) => "Row {row} has that channel."
  }
}
