// When a pin changes the fit, the sheet glides to its new place so that the eye can follow it.
import ../rules/pose { Pose, shortest_turn }

const duration_ms = 650.0

var start = Pose {}
var fraction = 1.0

pub action set_off(from: Pose) {
  restart if running

  if Window.matches_media("(prefers-reduced-motion: reduce)") { return }
  @start = from
  @fraction = 0.0
  began = await Window.next_frame()
  while @fraction < 1.0 {
    now = await Window.next_frame()
    @fraction = min((now - began) / duration_ms, 1.0)
  }
}

pub fn finish() { set_off.stop() }

// Where to draw a sheet that belongs at `goal`.
pub fn toward(goal: Pose) -> Pose {
  if not set_off.running { return goal }
  left = (1.0 - @fraction).powi(3)
  Pose {
    shift: goal.shift.mix(@start.shift, left),
    degrees: goal.degrees + shortest_turn(@start.degrees - goal.degrees) * left,
    scale: goal.scale + (@start.scale - goal.scale) * left,
  }
}
