// The buttons along the top, their keys, and the dialogs that they open.
import icons { Icon }
import widgets/shortcuts { Command }
import widgets/toasts
import ./game
import ./help { Help }
import ./nudge
import ./panel
import ./route { Route }

type Tool = undo | redo | clear | best | hint | nudge | swap | send | route | help

const commands: List<Command<Tool>> = [
  Command { id: :send, label: "Send the climbers, or go on", keys: "s" },
  Command { id: :undo, label: "Undo", keys: "mod+z" },
  Command { id: :redo, label: "Redo", keys: "mod+shift+z" },
  Command { id: :hint, label: "Hint", keys: "h" },
  Command { id: :nudge, label: "Nudge, or take its next step", keys: "n" },
  Command { id: :swap, label: "Swap leader", keys: "l" },
  Command { id: :route, label: "Route", keys: "r" },
  Command { id: :help, label: "How to play", keys: "?" },
]

var listener = shortcuts.Listener()
var open: Tool? = none

pub fn press(key: KeyEvent) {
  if key.key == "Escape" { nudge.close() }
  tool = @listener.press(key, commands) else return

  // A key that's held would rush through a crossing, or give away every hint.
  if not key.repeat or tool is :undo | :redo { use(tool) }
}

fn use(tool: Tool) {
  match tool {
    :undo => game.go_back()
    :redo => game.go_forward()
    :clear => game.clear()
    :best => game.lay_best()
    :hint => give_hint()
    :nudge => nudge.press()
    :swap => game.swap_leader()
    :send => panel.do_next()
    :route | :help => @open = tool
  }
}

fn give_hint() {
  if game.take_hint() {
    toasts.show("The guide’s arch goes another way. Undo brings yours back.")
  }
}

pub view Tools() {
  <nav class="tools" aria-label="Tools">
    <Button tool={:undo} label="Undo" icon={icons.undo_2} is_enabled={game.history.can_undo()}/>
    <Button tool={:redo} label="Redo" icon={icons.redo_2} is_enabled={game.history.can_redo()}/>
    <Button
      tool={:clear}
      label="Clear the arch"
      icon={icons.eraser}
      is_enabled={not game.order.chain.is_empty()}
    />
    <button disabled={game.best is none or game.best == game.setup} on.click={use(:best)}>
      <Icon name={icons.trophy}/>"Best arch"
    </button>
    <button disabled={game.order == game.guide} on.click={use(:hint)}>
      <Icon name={icons.lightbulb}/>"Hint"
    </button>
    <button on.click={use(:route)}><Icon name={icons.map}/>"Route"</button>
    <Button tool={:help} label="How to play" icon={icons.circle_question_mark}/>
  </nav>
}

// The row of tools is full on a phone, so style.css finds this a place of its own.
pub view SwapButton() {
  <button class="swap" on.click={use(:swap)}><Icon name={icons.users}/>"Swap leader"</button>
}

view Button(tool: Tool, label: Str, icon: icons.Drawing, is_enabled: Bool = true) {
  <button
    class="icon"
    aria-label={label}
    data-tip={label}
    disabled={not is_enabled}
    on.click={use(tool)}
  >
    <Icon name={icon}/>
  </button>
}

pub view Dialogs() {
  if @open == :route { <Route on.close={@open = none}/> }
  if @open == :help {
    <Help on.close={@open = none}><shortcuts.Sheet commands={commands}/></Help>
  }
}
