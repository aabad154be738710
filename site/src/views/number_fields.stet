// The fields that save a number as soon as it's entered. Of a plain field, Stet only says "This
// isn't valid". A draft reads numbers in the same way, and leaves the words to the page.
import editing { Draft }
import widgets/toasts
import ../rules/plan { TableSize }
import ../rules/sensor { Hertz, LinkRate, Milliseconds, Sensor, Tenths }
import ../workspace
import ./words

pub table Need | label: Str    | rule: Str {
  rate         | "Lowest rate" | words.rate_rule
  gap          | "Longest gap" | words.gap_rule
}

// Returns none if the amount is outside that need's range.
fn with_need(sensor: Sensor, need: Need, amount: Tenths) -> Sensor? {
  match need {
    :rate => Sensor { ..sensor, min_rate: try Hertz.of(amount) }
    :gap => Sensor { ..sensor, max_gap: try Milliseconds.of(amount) }
  }
}

// A field that's left blank just gets its number back.
fn refuse(label: Str, typed: Str, rule: Str) {
  if not typed.is_blank() { toasts.show("{label}: {rule}", kind: :error) }
}

pub view NeedField(sensor: Sensor, need: Need) {
  live label = "{need.label} for {sensor.name}"
  live saved: Tenths = if need is :rate { sensor.min_rate } else { sensor.max_gap }
  var draft = Draft<Tenths>.of(@saved)

  task follow {
    restart on @saved

    @draft.set(@saved)
  }

  fn finish() {
    if @draft.value() is some(amount) and with_need(sensor, need, amount) is some(changed) {
      workspace.save_sensor(changed, sensor)
    } else {
      refuse(@label, @draft.text(), need.rule)
    }

    @draft.set(@saved)
  }

  <input
    class="amount"
    aria-label={@label}
    inputmode="decimal"
    value={edit @draft}
    on.change={finish()}
  />
}

pub view LinkField() {
  var draft = Draft<LinkRate>.of(workspace.current.link)

  task follow {
    restart on workspace.current.link

    @draft.set(workspace.current.link)
  }

  fn finish() {
    match @draft.value() {
      some(link) => workspace.set_link(link)
      none => refuse("Link speed", @draft.text(), words.link_rule)
    }

    @draft.set(workspace.current.link)
  }

  <input
    class="speed"
    aria-label="Link speed"
    inputmode="numeric"
    value={edit @draft}
    on.change={finish()}
  />
}

// Unlike the others, this one can be left blank.
pub view TableSizeField() {
  live saved = workspace.current.table_size
  var draft = Draft<TableSize?>.of(@saved)

  task follow {
    restart on @saved

    @draft.set(@saved)
  }

  fn finish() {
    match @draft.value() {
      some(size) => workspace.set_table_size(size)
      none if @draft.text().is_blank() => workspace.set_table_size(none)
      none => refuse("Table size", @draft.text(), words.table_size_rule)
    }

    @draft.set(@saved)
  }

  <input
    class="size"
    aria-label="Table size"
    inputmode="numeric"
    value={edit @draft}
    on.change={finish()}
  />
}
