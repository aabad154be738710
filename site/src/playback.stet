// Sends a car round the lap in slow motion, to show whose turn each slot is.
import ./rules/rotation
import ./workspace

const slots_a_second = 3.0

pub var is_playing = false

// How far the car has gone, in slots. It rests in the middle of one.
var distance = 0.5

live lap_length = workspace.findings?.slots.size else 1

// The lap can get shorter under the car, so this wraps.
pub live laps = @distance / F64(@lap_length) - (@distance / F64(@lap_length)).floor()
pub live slot = (@laps * F64(@lap_length)).floor().to_int_clamped(0, @lap_length - 1)

// The entries that pass the current slot down, from the top of the outline.
pub live route = rotation.route(workspace.current.outline, @slot)

pub fn toggle() {
  if @is_playing { stop_at(@slot) } else { @is_playing = true }
}

pub fn stop_at(target: Int) {
  @is_playing = false
  @distance = F64(target) + 0.5
}

task drive {
  run while @is_playing

  var last_frame = await Window.next_frame()
  loop {
    now = await Window.next_frame()

    // A hidden tab gets no frames, and the car shouldn't leap when it's shown again.
    seconds = min(now - last_frame, 100.0) / 1000.0
    last_frame = now
    @distance = @laps * F64(@lap_length) + seconds * slots_a_second
  }
}
