// Which crevasse the player is at, the arch that they're building there, and who leads.

// A saved journal can name any crevasse, so a sum with its number mustn't overflow.
must only panic explicitly

import extra/undo
import ./changes { Change }
import ./charted
import ./crevasse { Crevasse }
import ./layout { Layout, Placed }
import ./lineup { Leader }
import ./saving
import ./uncharted

// All that the player chooses at a crevasse.
pub data Setup { order: Layout, leader: Leader }

live saved = saving.journal_slot(on.outside_change: follow_saved_setup())

pub var number = max(@saved.value.at, 1)

// The crevasse, with the climbers in the order that it starts with.
var puzzle = crevasse_at(@number)
pub var setup = saved_setup(@number, @puzzle)

// The arch and the leader that are shown are those that a reload would bring back, whichever tab
// saved them.
tested claim @setup == saved_setup(@number, @puzzle)

pub live order = @setup.order
pub live leader = @setup.leader
pub live crevasse = @puzzle.led_by(@leader)

// However many steps there are, none is forgotten.
pub var history = undo.History<Setup>.new(max_steps: Size.largest())

// This goes up whenever the arch or the leader becomes a different one.
pub var version = 0

pub live scores = @saved.value.scores
pub live uncharted_stops = @saved.value.stops_after(charted.crevasses.size)

// The stars that the route shows here.
pub live stars_here: Int = @scores.get(@number)?.stars else 0

// The arch that earned the best score here, if it was kept, and who led over it.
pub live best: Setup? = if @scores.get(@number) is some(kept) and kept.arch is some(word) {
  Setup { order: @puzzle.layout_of(word), leader: kept.leader }
} else {
  none
}

pub live guide = @puzzle.layout_of(@puzzle.guide)

// The margin of the guide's arch in the first order, so the stars take the same whoever leads.
pub live par = @puzzle.cross(@guide)?.margin() else panic("the guide's arch doesn't stand")

fn crevasse_at(at: Int) -> Crevasse {
  if 1 <= at <= charted.crevasses.size { charted.crevasses[at - 1] } else { uncharted.make(at) }
}

fn saved_setup(at: Int, place: Crevasse) -> Setup {
  Setup {
    order: place.layout_of(@saved.value.arches.get(at) else place.opening),
    leader: @saved.value.leader_at(at),
  }
}

// Undo is forgotten, since its steps led to some other arch or leader.
fn open_saved_setup() {
  @setup = saved_setup(@number, @puzzle)
  @history.clear()
  @version += 1
}

// Tabs that are at the same crevasse share its arch and its leader.
fn follow_saved_setup() {
  if @setup != saved_setup(@number, @puzzle) { open_saved_setup() }
}

// A tab that was asleep may not have heard of another's saves.
pub fn catch_up() {
  @saved.read_again()
  follow_saved_setup()
}

pub fn go_to(next: Int) {
  @saved.change(it => it.at = next)
  if next == @number { return }
  @number = next
  @puzzle = crevasse_at(next)
  open_saved_setup()
}

// After the largest number that there is, the route starts again.
pub fn go_on() { go_to(@number.checked_add(1) else 1) }

pub fn record_crossing(margin: Int) {
  (at, word, in_front, guides_margin) = (@number, @order.word(), @leader, @par)
  @saved.change(it => it.record(at, word, in_front, margin, guides_margin))
}

// This takes an edit and not a whole setup, since one that was worked out before catching up would
// erase another tab's.
fn change(make_change: fn(edit Setup)) {
  catch_up()
  var changed = @setup
  make_change(edit changed)
  if changed == @setup { return }
  @history.record(@setup)
  @setup = changed
  note_change()
}

fn note_change() {
  @version += 1
  (at, word, in_front) = (@number, @order.word(), @leader)
  @saved.change(it => it.keep(at, word, in_front))
}

pub fn go_back() {
  catch_up()
  if @history.undo(edit @setup) { note_change() }
}

pub fn go_forward() {
  catch_up()
  if @history.redo(edit @setup) { note_change() }
}

pub fn add(id: Int) { change(it => it.order.add(Placed { id })) }
pub fn flip(id: Int) { change(it => it.order.flip(id)) }
pub fn take_out(id: Int) { change(it => it.order.take_out(id)) }
pub fn clear() { change(it => it.order.clear()) }
pub fn make(wanted: Change) { change(it => it.order = wanted.made_to(it.order)) }
pub fn swap_leader() { change(it => it.leader = lineup.after_swap(it.leader)) }

pub fn lay_best() {
  change(it => if @best is some(kept) { it = copy kept })
}

// Returns whether the hint took any wedges out.
pub fn take_hint() -> Bool {
  var removes_some = false
  change(it => {
    hinted = it.order.toward(@guide)
    removes_some = not hinted.chain.starts_with(it.order.chain)
    it.order = hinted
  })

  removes_some
}
