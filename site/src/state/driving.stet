// The spreader that's shown driving over the map.
import ../rules/progress
import ./outcome

pub const whole_way = 1000

// How much of the job is done, from 0 to 1. A share stays valid however the job is changed.
var share = 0.0
var chosen_section = 0
pub var is_moving = false

live total_steps = progress.total_steps(outcome.driven)
live steps = (@share * F64(@total_steps)).round().to_int_clamped(0, @total_steps)
pub live now = progress.after(outcome.driven, @steps)
pub live way_done = (@share * F64(whole_way)).round().to_int_clamped(0, whole_way)

// The section that's charted. The spreader may have lost some since it was chosen.
pub live section = min(@chosen_section, outcome.driven.layout.sections - 1)

pub fn choose_section(index: Int) { @chosen_section = index }

pub fn start_or_pause() {
  if @share >= 1.0 { @share = 0.0 }
  @is_moving = not @is_moving
}

pub fn go_to(way: Int) {
  @is_moving = false
  @share = F64(way) / F64(whole_way)
}

pub fn stop_over(x: Int, y: Int) {
  (steps_before, index) = progress.when_over(outcome.driven, x, y) else return
  @is_moving = false
  @share = F64(steps_before) / F64(@total_steps)
  @chosen_section = index
}

task move {
  run while @is_moving

  var last_frame = await Window.next_frame()
  while @share < 1.0 {
    frame = await Window.next_frame()

    // A pass takes about a second. A hidden tab gets no frames, so the gap is limited.
    job_ms = (F64(outcome.driven.passes.size) * 1200.0).clamp(6000.0, 45_000.0)
    @share = min(@share + min(frame - last_frame, 100.0) / job_ms, 1.0)
    last_frame = frame
  }

  @is_moving = false
}
