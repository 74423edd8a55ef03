// Where the journal is kept. It's in local storage, where every version of the page looks for it.
// A killed browser can lose the last minute of that, so there's a safe copy in `:unsent`, which
// comes back a moment after the page opens.
import storage
import ./journal { Journal }

// `on.outside_change` runs when another tab may have saved, and when the safe copy has come back.
pub helper journal_slot(on.outside_change) {
  live local = storage.slot("journal", Journal {}, on.outside_change: on.outside_change())

  live safe_copy =
    storage.slot("journal-copy", Journal {}, area: :unsent, on.outside_change: on.outside_change())

  // Local storage's own record of what the safe copy was last given, which is lost with the rest of
  // its last minute.
  live last_copied =
    storage.slot("journal-copied", Journal {}, on.outside_change: on.outside_change())

  // The safe copy has a save that local storage has no record of. Comparing it with `local`
  // wouldn't tell, since an older version of the page saves that alone, and so leaves it ahead.
  live has_local_fallen_behind = @safe_copy.found is some(copied) and copied != @last_copied.value

  // The player may have made a better crossing in the moment before the safe copy came back.
  pub live value = if @has_local_fallen_behind {
    @safe_copy.value.with_bests_of(@local.value)
  } else {
    @local.value
  }

  pub fn read_again() {
    @safe_copy.read_again()
    @local.read_again()
    @last_copied.read_again()
  }

  pub fn change(make_change: pure fn(edit Journal)) {
    read_again()
    var changed = copy @value
    make_change(edit changed)

    // In this order, a tab that has heard only some of these never takes a step back.
    @safe_copy.set(changed)
    @local.set(changed)
    @last_copied.set(changed)
  }
}
