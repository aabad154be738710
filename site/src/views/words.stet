// How the page writes its figures.
import ../rules/channel_numbers { ChannelFault, max_channels }
import ../rules/fraction { is_rounded }
import ../rules/report { Channel, Report }
import ../rules/sensor { LinkRate, milliseconds }
import ../rules/sensor_names { NameFault }

pub fn time_text(slots: Size, link: LinkRate) -> Text {
  claim result.strip_suffix(" ms") is some(figure) and is_rounded(figure, slots * 1000, link, :up)

  "{milliseconds(slots, link, :up)} ms"
}

pub fn rate_text(channel: Channel) -> Text {
  claim result.strip_suffix(" Hz") is some(figure)
    and is_rounded(figure, channel.rate.top, channel.rate.bottom, :down)

  "{channel.rate.decimal(:down)} Hz"
}

pub fn gap_text(channel: Channel, link: LinkRate) -> Text {
  claim match channel.gap {
    some(gap) => result.strip_suffix(" ms") is some(figure)
      and is_rounded(figure, gap.length * 1000, link, :up)
    none => result == "endless"
  }

  if channel.gap is some(gap) { time_text(gap.length, link) } else { "endless" }
}

// What the report's figures are of.
pub fn measured_noun(report: Report) -> Str {
  if report.sizing is :fits(_) { "table" } else { "cycle" }
}

pub fn measured_title(report: Report) -> Str {
  if report.sizing is :fits(_) { "The table" } else { "One cycle" }
}

// Says where a gap is. People count slots from 1.
pub fn gap_place(channel: Channel, report: Report) -> Text {
  gap = channel.gap else return "It isn't in the outline"
  place = "From slot {gap.start + 1} to slot {(gap.start + gap.length) % report.slots.size + 1}"
  if gap.wraps(report.slots.size) { "{place} of the next {measured_noun(report)}" } else { place }
}

// Says how a channel's rate and gap would change, leaving out either if it wouldn't.
pub fn change_text(was: Channel, now: Channel, link: LinkRate) -> Text {
  var changes = List<Text>()
  if was.rate != now.rate { changes.push("{was.rate.decimal(:down)} → {rate_text(now)}") }
  if was.gap?.length != now.gap?.length {
    earlier = gap_text(was, link)
    changes.push("gap {earlier.strip_suffix(" ms") else earlier} → {gap_text(now, link)}")
  }

  changes.join(", ")
}

// What each kind of field takes.
const need_rule = "A need is a number with at most one decimal place."
pub const rate_rule = "{need_rule} Use a rate from 0 to 100,000 Hz."
pub const gap_rule = "{need_rule} Use a gap from 0.1 to 600,000 ms."
pub const link_rule = "Use a whole number from 1 to 100,000."
pub const table_size_rule = "Use a whole number from 1 to 10,000, or leave it blank for one cycle."
pub const channel_rule = "A channel is a whole number from 1 to 255."

pub table name_fault_text(fault: NameFault) -> Str {
  :blank => "Give the sensor a name."
  :taken => "That name is taken."
}

pub fn channel_fault_text(channel: Int, fault: ChannelFault) -> Text {
  match fault {
    :held(name) => "Channel {channel} is {name}'s."
    :used => "Channel {channel} has been used before, so a receiver may know it as another sensor."
  }
}

pub fn reuse_warning(channels: [Int]) -> Text {
  noun = if channels.size == 1 { "channel" } else { "channels" }
  "This plan has used all {max_channels} channels, so another sensor may have had {noun}"
    + " {channels.map(channel => "{channel}").join(", ")}. Send the receiver a new export."
}
