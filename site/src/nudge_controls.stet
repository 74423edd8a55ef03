// The nudge's button, and what it says in the panel.
import icons { Icon }
import ./game
import ./layout
import ./nudge
import ./words

// This is one button throughout, and isn't disabled while it has nothing to offer, so that it keeps
// the focus. A double click or a held Enter would give away more than was asked for.
pub view NudgeButton() {
  <button
    id="nudge"
    disabled={not nudge.is_allowed}
    aria-disabled={nudge.step is :looking | :wedge_in_hand | :needs_swap | :will_do}
    on.click={if event.click_count < 2 { nudge.press() }}
    on.keydown.enter={if event.repeat { event.prevent_default() }}
  >
    match nudge.step {
      :counted(_, _) => "Show me"
      :shown(_) => "Do it"
      else => "Nudge"
    }
  </button>
}

live said: Text = match nudge.step {
  :off => ""
  :looking => "Looking for the nearest arch…"
  :wedge_in_hand => "Waiting for you to put the wedge down…"
  :needs_swap => "No arch will do until you swap the leader."
  :will_do => "This arch will do. Send the climbers."
  :counted(count, _) => words.changes_left(count, game.stars_here)
  :shown(change) => words.change(change, game.order)
}

// The status is there even while it's empty, or a screen reader would miss its first words.
pub view NudgeNote() {
  <div class="nudge" class.on={nudge.is_on} class.sr-only={not nudge.is_on}>
    <p role="status">
      <span class="said">{@said}</span>
      if nudge.step is :counted(_, change) {
        <span class="sr-only">" Wedge {layout.letter(change.id)} is marked."</span>
      }
    </p>
    if nudge.is_on {
      <button
        class="plain"
        aria-label="Close the nudge"
        on.click={
          nudge.close()
          Window.focus("nudge")
        }
      >
        <Icon name={icons.x}/>
      </button>
    }
  </div>
}
