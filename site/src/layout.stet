// Which wedges are in the arch, in what order and which way up. A wedge is known by its place in
// the pile, and the player sees that as a letter.

pub const largest_pile = 26

pub type PileSize = Int where 0 <= it <= largest_pile

// A wedge lies with its wide side up, unless it's flipped.
pub data Placed { key id: Int, is_flipped: Bool = false }

// Other files can't write these fields, so only the functions here have to keep the claims true.
pub type Layout { pub readonly pile_size: PileSize, pub readonly chain: List<Placed> }
  // Every block comes from the pile, and each is used at most once.
  claim every placed in @chain { 0 <= placed.id < @pile_size }
  claim every later in 0..@chain.size {
    every earlier in 0..later { @chain[earlier].id != @chain[later].id }
  }

pub fn Layout.new(pile_size: PileSize) -> Layout {
  claim result.pile_size == pile_size and result.chain.is_empty()

  Layout { pile_size, chain: [] }
}

pub fn Layout.position_of(self, id: Int) -> Int? {
  claim (result is none) == (every placed in @chain { placed.id != id })
  claim if result is some(at) { 0 <= at < @chain.size and @chain[at].id == id }

  @chain.find_where(placed => placed.id == id)
}

// The rest of the wedges, in their order and each the way up that it is.
pub spec fn without(chain: [Placed], id: Int) -> [Placed] {
  chain.filter(placed => placed.id != id)
}

// The wedges that are still in the pile.
pub fn Layout.spare(self) -> List<Int> {
  claim every id: Int {
    result.has(id) == (0 <= id < @pile_size and not @chain.any(placed => placed.id == id))
  }

  List.filled_by(@pile_size, id => Int(id)).filter(id => @position_of(id) is none)
}

// Puts a wedge from the pile at the end of the arch. Any other wedge is refused.
pub fn Layout.add(edit self, placed: Placed) -> ignorable Bool {
  claim result == (0 <= placed.id < @pile_size and old @position_of(placed.id) is none)
  claim @chain == if result { old @chain + [placed] } else { old @chain }
  claim @pile_size == old @pile_size

  if not (0 <= placed.id < @pile_size) or @position_of(placed.id) is not none { return false }
  @chain.push(placed)
  true
}

// Moves a wedge to this position in the arch, whether it's in the arch already or in the pile.
pub fn Layout.put(edit self, id: Int, position: Int) {
  claim if 0 <= id < @pile_size { @position_of(id) == position.clamp(0, @chain.size - 1) }
  claim without(@chain, id) == without(old @chain, id) and @pile_size == old @pile_size

  // It stays the same way up, and one from the pile isn't flipped.
  claim @chain.has(Placed { id, is_flipped: true })
    == (old @chain).has(Placed { id, is_flipped: true })

  if not (0 <= id < @pile_size) { return }
  placed = if @position_of(id) is some(from) { @chain.remove(from) } else { Placed { id } }
  @chain.insert(position.clamp(0, @chain.size), placed)
}

pub fn Layout.flip(edit self, id: Int) {
  // Just that wedge is turned over, and nothing moves.
  claim @chain.size == old @chain.size and @pile_size == old @pile_size
  claim every i, was in old @chain {
    @chain[i] == if was.id == id { Placed { id, is_flipped: not was.is_flipped } } else { was }
  }

  position = @position_of(id) else return
  @chain[position].is_flipped = not @chain[position].is_flipped
}

pub fn Layout.take_out(edit self, id: Int) {
  claim @position_of(id) is none
  claim @chain == without(old @chain, id) and @pile_size == old @pile_size

  position = @position_of(id) else return
  _ = @chain.remove(position)
}

pub fn Layout.clear(edit self) {
  claim @chain.is_empty() and @pile_size == old @pile_size

  @chain.clear()
}

// The start of `goal`, up to one wedge past the part that this arch already has right.
pub fn Layout.toward(self, goal: Layout) -> Layout {
  claim result.pile_size == goal.pile_size
  claim result.chain.size <= goal.chain.size and result.chain == goal.chain[..result.chain.size]

  // It keeps all that matches, and lays the goal's next wedge if there is one.
  claim every count in 0..=min(@chain.size, goal.chain.size) {
    if @chain[..count] == goal.chain[..count] {
      result.chain.size >= min(count + 1, goal.chain.size)
    }
  }

  // It gives away no more than that one.
  claim every i in 0..result.chain.size - 1 { i < @chain.size and @chain[i] == result.chain[i] }

  var shared = 0
  while shared < min(@chain.size, goal.chain.size) and @chain[shared] == goal.chain[shared] {
    shared += 1
  }

  var next = goal
  next.chain.truncate(shared + 1)
  next
}

pub fn letter(id: Int) -> Text {
  require 0 <= id < largest_pile

  "{Char(u8('A' + id))}"
}

// The arch as one word, such as "CAbD", in which a small letter is a wedge that's flipped.
pub fn Layout.word(self) -> Text {
  claim spells(result, @chain)

  letters = @chain.map(placed => if placed.is_flipped {
    letter(placed.id).lower_ascii()
  } else {
    letter(placed.id)
  })

  letters.join("")
}

// Reads what `word` wrote. Saved words can be edited by hand, so this skips any character that
// isn't a wedge, or that names one for a second time.
pub fn Layout.from_word(word: Str, pile_size: PileSize) -> Layout {
  claim result.pile_size == pile_size
  claim every written: Layout {
    if written.pile_size == pile_size and spells(word, written.chain) {
      result.chain == written.chain
    }
  }

  var layout = Layout(pile_size)
  for done, byte in word.bytes {
    invariant every written: Layout {
      if written.pile_size == pile_size and spells(word, written.chain) {
        layout.chain == written.chain[..done]
      }
    }

    is_flipped = byte is 'a'..='z'
    layout.add(Placed { id: Int(byte) - if is_flipped { 'a' } else { 'A' }, is_flipped })
  }

  layout
}

spec fn spells(word: Str, chain: [Placed]) -> Bool {
  word.size == chain.size and every i, placed in chain {
    Int(word[i]) == placed.id + if placed.is_flipped { 'a' } else { 'A' }
  }
}

// An arch that's saved as a word comes back the same.
pub proof fn word_reads_back(saved: Layout) {
  claim Layout.from_word(saved.word(), saved.pile_size) == saved
}
