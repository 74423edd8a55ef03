// The arch as it's shown. While a wedge is being dragged, that's the arch that dropping it would
// make, and the player's own isn't changed until the drop.
import extra/sortable
import ./game
import ./layout { Layout, Placed }

pub const arch_row = 0
pub const pile_row = 1

live rows: List<List<Placed>> = [game.order.chain, game.order.spare().map(id => Placed { id })]

pub live board = sortable.board(
  @rows,
  placed => placed.id,
  placed => "wedge {layout.letter(placed.id)}",
  flow: :across,
  on.move: game.rearrange(after(value)),
)

fn after(move: sortable.Move<Int>) -> Layout {
  var moved = game.order
  if move.to.list == arch_row { moved.put(move.id, move.to.index) } else { moved.take_out(move.id) }
  moved
}

pub live order = if @board.planned is some(move) { after(move) } else { game.order }
pub live built = game.crevasse.build(@order)
pub live fit = game.crevasse.fit(@built)

// The wedge in the pile that the pointer is on.
var pointed_at: Int? = none

pub fn point_at(id: Int?) { @pointed_at = id }

// Where that wedge would go if it were added.
pub live next_block = if @pointed_at is some(id) and not @board.is_pressed {
  var longer = copy @order
  if longer.add(Placed { id }) { game.crevasse.build(longer).blocks.last() } else { none }
} else {
  none
}
