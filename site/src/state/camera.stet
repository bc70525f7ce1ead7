// The view draws back when it has to, so that the top sheet's rings stay within reach.
import ../rules/pose { Point }
import ../rules/stack { table_top }
import ./game
import ./hand

const furthest_back = 0.5
const ring_margin = 110.0

live wanted =
  zoom_to_show(game.top_sheet.marks.map(mark => game.top_layer.pose.apply(mark)) + game.marks_below)

pub var zoom = 1.0

// It waits for the hand to let go, or the table would shift under the pointer.
task follow {
  run while not hand.is_down
  restart on @wanted

  @zoom = @wanted
}

fn zoom_to_show(points: [Point]) -> F64 {
  half = table_top.size() / 2.0
  var reach = 1.0
  for at in points {
    offset = (at - table_top.low - half).abs() + ring_margin
    reach = max(reach, (offset / half).max_abs_component())
  }

  max(1.0 / reach, furthest_back)
}
