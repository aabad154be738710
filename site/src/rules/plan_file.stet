// A plan as JSON, both in the browser's storage and in a file.
import json
import ./plan { Plan }

pub fn to_text(plan: Plan) -> Text {
  json.encode_deep(plan) catch _ { panic("an outline has only a few levels") }
}

// Returns none for anything but a plan that keeps every rule of its type.
pub fn from_text(text: Str) -> Plan? { json.try_decode<Plan>(text) }
