// The arch as it's shown. While a wedge is being dragged, that's the arch that dropping it would
// make, and the player's own isn't changed until the drop.
import extra/sortable
import ./arch
import ./game
import ./layout { Layout, Placed }
import ./spot { Spot }

pub const arch_row = 0
pub const pile_row = 1

// A wedge that can be picked up. It names its crevasse, since the player can leave that while still
// holding it, and the next pile has the same letters.
pub data Piece { crevasse: Int, id: Int }

pub fn piece(id: Int) -> Piece { Piece { crevasse: game.number, id } }

live rows: List<List<Placed>> = [game.order.chain, game.order.spare().map(id => Placed { id })]

pub live board = sortable.board(
  @rows,
  placed => piece(placed.id),
  placed => "wedge {layout.letter(placed.id)}",
  flow: :across,
  on.move: make(value),
)

fn make(move: sortable.Move<Piece>) {
  if move.to.list == arch_row {
    game.put(move.id.id, move.to.index)
  } else {
    game.take_out(move.id.id)
  }
}

fn after(move: sortable.Move<Piece>) -> Layout {
  id = move.id.id
  var moved = game.order
  if move.to.list == arch_row { moved.put(id, move.to.index) } else { moved.take_out(id) }
  moved
}

// A block that's being dragged in the picture, and the position that it would be dropped in. It has
// none while it's where it was picked up.
pub data Grip { piece: Piece, position: Int? = none }

var latest_grip: Grip? = none

pub live grip = if @latest_grip?.piece.crevasse == game.number { @latest_grip } else { none }

pub fn hold_in_place(held: Piece) { @latest_grip = Grip { piece: held } }

// Moves the block to whichever position would put it nearest to the pointer.
pub fn hold(held: Piece, pointer: Spot) {
  positions = List.filled_by(game.order.chain.size, position => Int(position))
  nearest = positions.min_by(position => {
    block = game.crevasse.build(moved_to(held.id, position)).blocks[position]
    arch.whole((spot.stance_of(block).at - pointer).length())
  })

  @latest_grip = nearest.map(position => Grip { piece: held, position })
}

pub fn drop() {
  if @grip is some(held) and held.position is some(position) { game.put(held.piece.id, position) }
  let_go()
}

pub fn let_go() { @latest_grip = none }

fn moved_to(id: Int, position: Int) -> Layout {
  var moved = game.order
  moved.put(id, position)
  moved
}

pub live order = if @grip is some(held) and held.position is some(position) {
  moved_to(held.piece.id, position)
} else if @board.planned is some(move) {
  after(move)
} else {
  game.order
}

pub live is_moving = @order != game.order
pub live built = game.crevasse.build(@order)
pub live fit = game.crevasse.fit(@built)

// The wedge in the pile that the pointer is on.
var pointed_at: Int? = none

pub fn point_at(id: Int?) { @pointed_at = id }

// The arch that adding that wedge would make, and where the wedge would go.
pub live extended = if @pointed_at is some(id) and not @board.is_pressed and not @fit.lands {
  var longer = copy @order
  if longer.add(Placed { id }) { game.crevasse.build(longer) } else { none }
} else {
  none
}

pub live next_block = @extended?.blocks.last()
