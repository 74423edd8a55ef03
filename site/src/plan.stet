// The arch as it's shown. While a wedge is being dragged, that's the arch that dropping it would
// make, and the player's own isn't changed until the drop.
import ./drag
import ./game
import ./layout { Placed }

pub live order = if drag.planned is some(change) { change.made_to(game.order) } else { game.order }
pub live is_moving = @order != game.order
pub live built = game.crevasse.build(@order)
pub live fit = game.crevasse.fit(@built)

// The wedge in the pile that the pointer is on.
var pointed_at: Int? = none

pub fn point_at(id: Int?) { @pointed_at = id }

// The arch that adding that wedge would make, and where the wedge would go.
pub live extended = if @pointed_at is some(id) and not drag.board.is_pressed and not @fit.lands {
  var longer = copy @order
  if longer.add(Placed { id }) { game.crevasse.build(longer) } else { none }
} else {
  none
}

pub live next_block = @extended?.blocks.last()
