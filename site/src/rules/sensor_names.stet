// The rules for sensors' names. Names can be the same in three ways:
// - `are_alike`: they differ only in case or the like. No plan can have both.
// - `name_fault`: they'd be drawn alike. A form or a list can't add the second, but a plan that's
//   already saved can have both.
// - `meanings`: a name in a list is alike to a sensor's, apart from any line breaks.
import unicode { name_key }
import ./outline { SensorId }
import ./sensor { Sensor }

// An export calls an idle slot this, so no sensor may have the name.
pub const idle_name = "idle"

// No name is blank, or would be mistaken for an idle slot or for another sensor.
pub fn have_clear_names(sensors: [Sensor]) -> Bool {
  claim result == every at in 0..sensors.size { is_clear(sensors[at].name, sensors[..at]) }

  for at, sensor in sensors {
    if not is_clear(sensor.name, sensors[..at]) { return false }
  }

  true
}

pub fn is_clear(name: Str, others: [Sensor]) -> Bool {
  not name.is_blank()
    and not are_alike(name, idle_name)
    and not others.any(other => are_alike(name, other.name))
}

// Whether two names differ only in case, in spaces at their ends or in how an accent was typed.
pub fn are_alike(name: Str, other: Str) -> Bool { name_key(name) == name_key(other) }

pub type NameFault = blank | taken

// Says why the sensor `own_id`, or else a new one, can't have this name among these sensors. This
// is stricter than the plan's type, which has to go on reading the plans that people have saved.
pub fn name_fault(name: Str, own_id: SensorId?, sensors: [Sensor]) -> NameFault? {
  claim if result is none { is_clear(name, sensors.filter(other => other.id != own_id)) }

  drawn = as_drawn(name)
  if drawn.is_blank() { return :blank }
  others = sensors.filter(other => other.id != own_id)
  looks_taken =
    are_alike(drawn, idle_name) or others.any(other => are_alike(drawn, as_drawn(other.name)))
  if looks_taken or not is_clear(name, others) { :taken } else { none }
}

// The name as a reader sees it, with no invisible characters, and one space between its words.
pub fn as_drawn(name: Str) -> Text {
  var seen = ""
  for letter in name.chars {
    is_unseen = unicode.is_default_ignorable(letter) or unicode.category(letter) is :control
    if letter.is_space() or not is_unseen { seen.push_char(letter) }
  }

  unicode.words(seen).join(" ")
}

// The name with one space in place of each line break and the spaces around it.
pub fn on_one_line(name: Str) -> Text {
  var text = ""
  for letter in name.chars {
    text.push_char(
      if letter is '\n'..='\r' | '\u{85}' | '\u{2028}' | '\u{2029}' { '\n' } else { letter }
    )
  }

  text.lines().map(line => Text(unicode.trim(line))).filter(line => line != "").join(" ")
}

// What a name in a list stands for. A new sensor's name is on one line, but may have other faults.
// New names that are alike have the same `key`.
pub type Meaning = known(Sensor) | new(name: Text, key: Text)

// Rows that share this repeat a name. New names are compared as the form compares them, but a
// saved plan's may be closer than it allows.
pub fn Meaning.repeat_key(self) -> Text {
  match self {
    :known(sensor) => name_key(sensor.name)
    :new(name, _) => name_key(as_drawn(name))
  }
}

// Says what each of a list's names stands for. The list may be far too long to import, so the
// sensors are only gone through once, and a name on one line is only keyed once.
pub fn meanings(names: [Text], sensors: [Sensor]) -> List<Meaning> {
  claim result.size == names.size
    and every at, name in names { is_meant_by(result[at], name, sensors) }

  by_key = Map.of(sensors, sensor => (name_key(sensor.name), sensor))

  // A plan that was saved earlier can have a line break in a name.
  wrapped = sensors.filter(sensor => on_one_line(sensor.name) != sensor.name)
  names.map(name => meaning_of(name, sensors, by_key, wrapped))
}

fn meaning_of(
  name: Str,
  sensors: [Sensor],
  by_key: Map<Text, Sensor>,
  wrapped: [Sensor],
) -> Meaning {
  proved require every sensor in sensors { by_key.has(name_key(sensor.name)) }
  proved require every known, sensor in by_key {
    sensors.has(sensor) and known == name_key(sensor.name)
  }

  proved require every sensor in wrapped { sensors.has(sensor) }
  claim is_meant_by(result, name, sensors)

  plain = on_one_line(name)
  key = name_key(plain)

  // Saved names may differ only in their breaks, so the closest comes first.
  if name != plain and by_key.get(name_key(name)) is some(own) { return :known(own) }
  if by_key.get(key) is some(own) { return :known(own) }
  match wrapped.first_where(sensor => are_alike(on_one_line(sensor.name), plain)) {
    some(own) => :known(own)
    none => :new(plain, key)
  }
}

// It's a sensor whose name differs from this only in case or wrapping, or else this on one line.
pub spec fn is_meant_by(meaning: Meaning, name: Str, sensors: [Sensor]) -> Bool {
  plain = on_one_line(name)
  match meaning {
    :known(own) => sensors.has(own)
      and (name_key(own.name) == name_key(name)
        or name_key(own.name) == name_key(plain)
        or name_key(on_one_line(own.name)) == name_key(plain))
    :new(given, key) => given == plain
      and key == name_key(plain)
      and every other in sensors { name_key(other.name) != name_key(plain) }
  }
}
