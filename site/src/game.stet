// Which crevasse the player is at, and the arch that they're building there.
import ./charted
import ./layout { Layout, Placed }

pub var number = 1
pub var crevasse = charted.crevasses[0]
pub var order = @crevasse.layout_of(@crevasse.opening)

// Every change to the arch comes through here.
fn change(make_change: fn(edit Layout)) { make_change(edit @order) }

pub fn add(id: Int) {
  change((edit it) => { it.add(Placed { id }) })
}

pub fn flip(id: Int) { change((edit it) => it.flip(id)) }
pub fn take_out(id: Int) { change((edit it) => it.take_out(id)) }
pub fn clear() { change((edit it) => it.clear()) }
pub fn rearrange(to: Layout) { change((edit it) => it = copy to) }
