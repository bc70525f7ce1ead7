// How the top sheet's surviving walls lie on those of the sheet beneath.
import ../rules/agreement { agreeing_stretches, percent_agreeing }
import ../rules/overlay { Overlay }
import ../rules/snapping { snapped_pose }
import ./game
import ./sheets

pub live overlay = Overlay(game.puzzle, game.top_era)

// Like the errors, this is for the sheet at rest, so that a glide can't misjudge its pins.
pub live agreement = percent_agreeing(@overlay.survivors, sheets.top_layer.ground_to_beneath)

live table_to_beneath = sheets.beneath.ground_to_table(sheets.pose_beneath).inverse()
live drawn_to_beneath = @table_to_beneath.after(sheets.top.ground_to_table(sheets.drawn_pose))

// These are for the sheet as it's drawn, so they follow a glide.
pub live lit = agreeing_stretches(@overlay.survivors, @drawn_to_beneath)

pub live snapped = snapped_pose(@overlay, sheets.top_layer, sheets.pose_beneath)
pub live is_close = @snapped is not none
