// Dragging a wedge, by its card or by its block in the picture. Either way, a drag comes down to
// the change that its drop would make, which plan.stet shows meanwhile.
import page
import extra/sortable
import extra/sortable/dragging
import ./arch
import ./changes { Change }
import ./game
import ./layout { Placed }
import ./scene
import ./spot { Spot }

// A wedge that can be picked up. It names its crevasse, since the player can leave that while still
// holding it, and the next pile has the same letters.
pub data Piece { crevasse: Int, id: Int }

fn piece_here(id: Int) -> Piece { Piece { crevasse: game.number, id } }

// What dropping the wedge that's in hand would do.
pub live planned: Change? = @grip?.change else @board.planned.map(change_for)

// Cards

pub const arch_row = 0
pub const pile_row = 1

live rows: List<List<Placed>> = [game.order.chain, game.order.spare().map(id => Placed { id })]

pub live board = sortable.board(
  @rows,
  placed => piece_here(placed.id),
  placed => "wedge {layout.letter(placed.id)}",
  flow: :across,
  on.move: game.make(change_for(value)),
)

fn change_for(move: sortable.Move<Piece>) -> Change {
  Change {
    id: move.id.id,
    deed: if move.to.list == arch_row { :put(move.to.index) } else { :take_out },
  }
}

// Blocks

// A block stays in its place while the pointer is within this many pixels of where it was pressed,
// since its end may be nearer to the middle of another place than of its own.
const slip = 6.0

// A block that's in hand. It has no change while it's where it was picked up.
data Grip { piece: Piece, change: Change? = none }

var latest_grip: Grip? = none

// A block that's still in hand at another crevasse has been left behind.
live grip = if @latest_grip?.piece.crevasse == game.number { @latest_grip } else { none }

pub live held_block: Int? = @grip?.piece.id

// Where the latest press began, and the block that it has dragged. That's kept after the drop,
// since a click may follow.
var pressed_at = Spot {}
var dragged: Piece? = none

live gesture = dragging.drag<Piece>(
  on.lift: lift(value),
  on.follow: follow_pointer(),
  on.drop: drop(),
  on.cancel: let_go(),
)

pub live is_block_lifted = @gesture.is_lifted

pub fn press_block(id: Int, handle: EventHandle) {
  // A second finger mustn't take the block from the first.
  if not @gesture.is_lifted { @dragged = none }
  if @gesture.begin(piece_here(id), handle) and page.rect(".scene") is some(box) {
    @pressed_at = pointer_in(box)
  }
}

// A click flips a block, unless it's only the end of a drag.
pub fn click_block(id: Int) {
  if @dragged is none { game.flip(id) }
}

fn lift(piece: Piece) {
  @dragged = piece
  follow_pointer()
}

fn follow_pointer() {
  piece = @dragged else return
  box = page.rect(".scene") else return
  offset = pointer_in(box)
  @latest_grip = if (offset - @pressed_at).length().round() <= slip {
    Grip { piece }
  } else {
    pointer = scene.in_view.spot_at(offset, Spot { x: box.width, y: box.height })
    nearest_move(piece.id, pointer).map(change => Grip { piece, change })
  }
}

fn pointer_in(box: page.Rect) -> Spot {
  Spot { x: @gesture.pointer.x - box.x, y: @gesture.pointer.y - box.y }
}

// The move that would put this block nearest to the pointer.
fn nearest_move(id: Int, pointer: Spot) -> Change? {
  positions = List.filled_by(game.order.chain.size, position => Int(position))
  nearest = try positions.min_by(position => {
    moved = Change { id, deed: :put(position) }.made_to(game.order)
    block = game.crevasse.build(moved).blocks[position]
    arch.whole((spot.stance_of(block).at - pointer).length())
  })

  Change { id, deed: :put(nearest) }
}

fn drop() {
  if @grip?.change is some(change) { game.make(change) }
  let_go()
}

fn let_go() { @latest_grip = none }

task cancel_on_escape {
  run while @gesture.is_lifted

  await Window.wait_for_key("Escape")
  @gesture.stop()
  let_go()
}
