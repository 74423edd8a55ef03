// Where the journal is kept. It's in local storage, where every version of the page looks for it.
// A killed browser can lose the last minute of that, so there's a copy in `:unsent`, which comes
// back a moment after the page opens.
import storage
import ./journal { Journal }

// `on.outside_change` runs when another tab may have saved, and when the copy has come back.
pub helper journal_slot(on.outside_change) {
  live main = storage.slot("journal", Journal {}, on.outside_change: on.outside_change())

  live spare =
    storage.slot("journal-copy", Journal {}, area: :unsent, on.outside_change: on.outside_change())

  // What was last copied. It's lost along with the journal's last minute, and an older page leaves
  // it alone, so it differs from the copy only when the journal is behind.
  live copied = storage.slot("journal-copied", Journal {}, on.outside_change: on.outside_change())

  pub live value = if @spare.found is some(newer) and newer != @copied.value {
    newer.with_bests_of(@main.value)
  } else {
    @main.value
  }

  pub fn read_again() {
    @spare.read_again()
    @main.read_again()
    @copied.read_again()
  }

  pub fn change(make_change: pure fn(edit Journal)) {
    read_again()
    var changed = copy @value
    make_change(edit changed)

    // In this order, a tab that has heard only some of these never takes a step back.
    @spare.set(changed)
    @main.set(changed)
    @copied.set(changed)
  }
}
