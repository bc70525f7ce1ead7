// The sheets that are on the table at this stage, and where they're drawn.
import ../rules/handling { freedom_with }
import ../rules/stack { lit_cells }
import ./game
import ./glide

pub live top = game.puzzle.sheet(game.top_era)
pub live top_layer = game.layers[Int(game.top_era)]
pub live work = game.progress.on(game.top_era)
pub live pins = @top_layer.pins
pub live freedom = freedom_with(@work.pins)

// The top sheet is drawn here, which isn't its layer's pose until a glide has ended.
pub live drawn_pose = glide.toward(@top_layer.pose)

pub live beneath = game.puzzle.sheet(game.top_era.later())
pub live pose_beneath = game.layers[Int(game.top_era.later())].pose

// The pins that are shown join like to like, wherever they came from.
tested claim every pin in @work.pins.all {
  @top.plan.features[pin.above].kind == @beneath.plan.features[pin.below].kind
}

// These are where the two sheets' features are on the table.
pub live marks_above = @top.marks.map(mark => @drawn_pose.apply(mark))
pub live marks_below = @beneath.marks.map(mark => @pose_beneath.apply(mark))

// These are where all the sheets are drawn, from the bottom up.
pub live poses = game.layers[..Int(game.top_era)].map(layer => layer.pose) + [@drawn_pose]
pub live lit = lit_cells(game.puzzle.sheets[..@poses.size], @poses)
