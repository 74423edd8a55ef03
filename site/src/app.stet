import ./bench { Bench }
import ./game
import ./panel { Panel }
import ./scene { Scene }

view Page() {
  <main class="game dark sky-{game.number % 4}">
    <header>
      <hgroup>
        <h1>"Arch of Snow Blocks"</h1>
        <h2><span class="count">"{game.number}"</span>{game.crevasse.name}</h2>
        <p>{game.crevasse.story}</p>
      </hgroup>
    </header>
    <div class="stage"><Scene/></div>
    <div class="dock"><Bench/><Panel/></div>
  </main>
}
