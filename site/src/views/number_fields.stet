// The fields that save a number as soon as it's entered. Of a plain field, Stet only says "This
// isn't valid". A draft reads numbers in the same way, and leaves the words to the page.
import editing { Draft }
import widgets/toasts
import ../rules/plan { TableSize }
import ../rules/sensor { Hertz, LinkRate, Milliseconds, Sensor, Tenths }
import ../workspace
import ./words

pub table Need | label: Str    | rule: Str {
  rate         | "Lowest rate" | words.rate_rule
  gap          | "Longest gap" | words.gap_rule
}

// Returns none if the amount is outside that need's range.
fn with_need(sensor: Sensor, need: Need, amount: Tenths) -> Sensor? {
  match need {
    :rate => Sensor { ..sensor, min_rate: try Hertz.of(amount) }
    :gap => Sensor { ..sensor, max_gap: try Milliseconds.of(amount) }
  }
}

// Resets a field to the saved number whenever that changes, and after each entry, whatever came of
// it. Each field keeps its own draft, since Stet has no draft of a generic type.
helper saved_number<T: Copy + Owned + Equal>(saved: T, on.enter, on.reset) {
  task follow {
    restart on saved

    on.reset()
  }

  pub fn finish() {
    on.enter()
    on.reset()
  }
}

// A field that's left blank just gets its number back.
fn refuse(label: Str, typed: Str, rule: Str) {
  if not typed.is_blank() { toasts.show("{label}: {rule}", kind: :error) }
}

pub view NeedField(sensor: Sensor, need: Need) {
  live label = "{need.label} for {sensor.name}"
  live saved: Tenths = if need is :rate { sensor.min_rate } else { sensor.max_gap }
  var draft = Draft<Tenths>.of(@saved)
  live number = saved_number(@saved, on.enter: save(), on.reset: @draft.set(@saved))

  fn save() {
    if @draft.value() is some(amount) and with_need(sensor, need, amount) is some(changed) {
      workspace.save_sensor(changed, sensor)
    } else {
      refuse(@label, @draft.text(), need.rule)
    }
  }

  <input
    class="amount"
    aria-label={@label}
    inputmode="decimal"
    value={edit @draft}
    on.change={@number.finish()}
  />
}

pub view LinkField() {
  live saved = workspace.current.link
  var draft = Draft<LinkRate>.of(@saved)
  live number = saved_number(@saved, on.enter: save(), on.reset: @draft.set(@saved))

  fn save() {
    match @draft.value() {
      some(link) => workspace.set_link(link)
      none => refuse("Link speed", @draft.text(), words.link_rule)
    }
  }

  <input
    class="speed"
    aria-label="Link speed"
    inputmode="numeric"
    value={edit @draft}
    on.change={@number.finish()}
  />
}

// Unlike the others, this one can be left blank.
pub view TableSizeField() {
  live saved = workspace.current.table_size
  var draft = Draft<TableSize?>.of(@saved)
  live number = saved_number(@saved, on.enter: save(), on.reset: @draft.set(@saved))

  fn save() {
    match @draft.value() {
      some(size) => workspace.set_table_size(size)
      none if @draft.text().is_blank() => workspace.set_table_size(none)
      none => refuse("Table size", @draft.text(), words.table_size_rule)
    }
  }

  <input
    class="size"
    aria-label="Table size"
    inputmode="numeric"
    value={edit @draft}
    on.change={@number.finish()}
  />
}
