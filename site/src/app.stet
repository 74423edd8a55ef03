import icons { Icon }
import ./bench { Bench }
import ./game
import ./panel { Panel }
import ./route { Route }
import ./scene { Scene }

view Page() {
  var shows_route = false

  <main class="game dark sky-{game.number % 4}">
    <header>
      <hgroup>
        <h1>"Arch of Snow Blocks"</h1>
        <h2><span class="count">"{game.number}"</span>{game.crevasse.name}</h2>
        <p>{game.crevasse.story}</p>
      </hgroup>
      <nav class="tools" aria-label="Tools">
        <button on.click={@shows_route = true}><Icon name={icons.map}/>"Route"</button>
      </nav>
    </header>
    <div class="stage"><Scene/></div>
    <div class="dock"><Bench/><Panel/></div>
    if @shows_route { <Route on.close={@shows_route = false}/> }
  </main>
}
