// The rules for sensors' names. Two names can be the same in these ways:
// - They're alike, by `are_alike`. No plan can hold both.
// - They're alike once they're drawn. `name_fault` refuses the second, but a saved plan may have
//   both.
import unicode
import ./outline { SensorId }
import ./sensor { Sensor }

// An export calls an idle slot this, so no sensor may have the name.
pub const idle_name = "idle"

// No name is blank, or would be mistaken for an idle slot or for another sensor.
pub fn have_clear_names(sensors: [Sensor]) -> Bool {
  claim result == every at in 0..sensors.size { is_clear(sensors[at].name, sensors[..at]) }

  for at, sensor in sensors {
    if not is_clear(sensor.name, sensors[..at]) { return false }
  }

  true
}

pub fn is_clear(name: Str, others: [Sensor]) -> Bool {
  not name.is_blank()
    and not are_alike(name, idle_name)
    and not others.any(other => are_alike(name, other.name))
}

// Whether two names differ only in case, in spaces at their ends or in how an accent was typed.
pub fn are_alike(name: Str, other: Str) -> Bool {
  unicode.name_key(name) == unicode.name_key(other)
}

pub type NameFault = blank | taken

// Says why the sensor `own_id`, or else a new one, can't have this name among these sensors. This
// is stricter than the plan's type, which has to go on reading the plans that people have saved.
pub fn name_fault(name: Str, own_id: SensorId?, sensors: [Sensor]) -> NameFault? {
  claim if result is none { is_clear(name, sensors.filter(other => other.id != own_id)) }

  drawn = as_drawn(name)
  if drawn.is_blank() { return :blank }
  others = sensors.filter(other => other.id != own_id)
  looks_taken =
    are_alike(drawn, idle_name) or others.any(other => are_alike(drawn, as_drawn(other.name)))
  if looks_taken or not is_clear(name, others) { :taken } else { none }
}

// The name as a reader sees it, with no invisible characters, and one space between its words.
pub fn as_drawn(name: Str) -> Text {
  var seen = ""
  for letter in name.chars {
    is_unseen = unicode.is_default_ignorable(letter) or unicode.category(letter) is :control
    if letter.is_space() or not is_unseen { seen.push_char(letter) }
  }

  unicode.words(seen).join(" ")
}

// The name with one space in place of each line break and the spaces around it.
pub fn on_one_line(name: Str) -> Text {
  var text = ""
  for letter in name.chars {
    text.push_char(
      if letter is '\n'..='\r' | '\u{85}' | '\u{2028}' | '\u{2029}' { '\n' } else { letter }
    )
  }

  text.lines().map(line => Text(unicode.trim(line))).filter(line => line != "").join(" ")
}
