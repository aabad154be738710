// A sensor's verdict, as a badge.
import ../rules/describe
import ../rules/report { Channel }

pub view Verdict(channel: Channel) {
  <span class="badge {if channel.passes() { "success" } else { "danger" }}">
    {describe.verdict_text(channel)}
  </span>
}
