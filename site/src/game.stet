// Which crevasse the player is at, and the arch that they're building there.

// A saved journal can name any crevasse, so a sum with its number mustn't overflow.
must only panic explicitly

import storage
import extra/undo
import ./changes { Change }
import ./charted
import ./crevasse { Crevasse }
import ./journal { Journal }
import ./layout { Layout, Placed }
import ./uncharted

live saved = storage.slot("journal", Journal {}, on.outside_change: follow_saved_arch())

pub var number = max(@saved.value.at, 1)
pub var crevasse = crevasse_at(@number)
pub var order = saved_order(@number, @crevasse)

// The arch that's shown is the one that a reload would bring back, whichever tab saved it.
tested claim @order == saved_order(@number, @crevasse)

pub var history = undo.History<Layout>.new()

// This goes up whenever the arch becomes a different one.
pub var version = 0

pub live scores = @saved.value.scores
pub live uncharted_stops = @saved.value.stops_after(charted.crevasses.size)

// The stars that the route shows here.
pub live stars_here: Int = @scores.get(@number)?.stars else 0

// The arch that earned the best score here, if it was kept.
pub live best = @scores.get(@number)?.arch.map(word => @crevasse.layout_of(word))

pub live guide = @crevasse.layout_of(@crevasse.guide)

// The margin of the guide's arch.
pub live par = @crevasse.cross(@guide)?.margin() else panic("the guide's arch doesn't stand")

fn crevasse_at(at: Int) -> Crevasse {
  if 1 <= at <= charted.crevasses.size { charted.crevasses[at - 1] } else { uncharted.make(at) }
}

fn saved_order(at: Int, place: Crevasse) -> Layout {
  place.layout_of(@saved.value.arches.get(at) else place.opening)
}

// Undo is forgotten, since its steps led to some other arch.
fn open_saved_arch() {
  @order = saved_order(@number, @crevasse)
  @history.clear()
  @version += 1
}

// Tabs that are at the same crevasse share its arch.
fn follow_saved_arch() {
  if @order != saved_order(@number, @crevasse) { open_saved_arch() }
}

// A tab that was asleep may not have heard of another's saves.
pub fn catch_up() {
  @saved.read_again()
  follow_saved_arch()
}

pub fn go_to(next: Int) {
  @saved.change(it => it.at = next)
  if next == @number { return }
  @number = next
  @crevasse = crevasse_at(next)
  open_saved_arch()
}

// After the largest number that there is, the route starts again.
pub fn go_on() { go_to(@number.checked_add(1) else 1) }

pub fn record_crossing(margin: Int) {
  (at, word, guides_margin) = (@number, @order.word(), @par)
  @saved.change(it => it.record(at, word, margin, guides_margin))
}

// This takes an edit and not a whole arch, since one that was worked out before catching up would
// erase another tab's.
fn change(make_change: fn(edit Layout)) {
  catch_up()
  var changed = @order
  make_change(edit changed)
  if changed == @order { return }
  @history.record(@order)
  @order = changed
  note_change()
}

fn note_change() {
  @version += 1
  (at, word) = (@number, @order.word())
  @saved.change(it => it.arches[at] = copy word)
}

pub fn go_back() {
  catch_up()
  if @history.undo(edit @order) { note_change() }
}

pub fn go_forward() {
  catch_up()
  if @history.redo(edit @order) { note_change() }
}

pub fn add(id: Int) { change(it => it.add(Placed { id })) }
pub fn flip(id: Int) { change(it => it.flip(id)) }
pub fn put(id: Int, position: Int) { change(it => it.put(id, position)) }
pub fn take_out(id: Int) { change(it => it.take_out(id)) }
pub fn clear() { change(it => it.clear()) }
pub fn make(advised: Change) { change(it => it = advised.made_to(it)) }

pub fn lay_best() {
  change(it => if @best is some(kept) { it = copy kept })
}

// Returns whether the hint took any wedges out.
pub fn take_hint() -> Bool {
  var removes_some = false
  change(it => {
    hinted = it.toward(@guide)
    removes_some = not hinted.chain.starts_with(it.chain)
    it = hinted
  })

  removes_some
}
