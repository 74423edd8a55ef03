import notices { Notices }
import widgets/toasts
import widgets/tooltips
import ./bench { Bench }
import ./game
import ./panel { Panel }
import ./scene { Scene }
import ./tools
import ./words

// Whichever control is used, the tab reads the journal again before it saves an arch.
claim before game.note_change() { game.catch_up called }

view Page() {
  <main class="game dark sky-{game.number % 4}" on.keydown={tools.press(event)}>
    <header>
      <hgroup>
        <h1>"Arch of Snow Blocks"</h1>
        <h2><span class="count">"{game.number}"</span>" {game.crevasse.name}"</h2>
        <p>{game.crevasse.story}</p>
        <p class="loads" role="status">{words.loads(game.crevasse)}</p>
      </hgroup>
      <tools.Tools/>
      <tools.SwapButton/>
    </header>
    <div class="stage"><Scene/></div>
    <div class="dock"><Bench/><Panel/></div>
    <Notices status class="notices"/>
    <tools.Dialogs/>
    <toasts.ToastList/>
    <tooltips.Tooltips/>
  </main>
}
