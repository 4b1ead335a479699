import icons { Icon }
import ./arrival { Arrival }
import ./atlas { Atlas }
import ./game
import ./keys
import ./panel { Briefing, Controls }
import ./stage { Stage }

view Page() {
  var shows_atlas = false

  <main class="game dark" on.keydown={keys.press(event)}>
    <header class="masthead">
      <h1>"Snow Under the Midnight Sun"</h1>
      <button on.click={@shows_atlas = true}><Icon name={icons.map}/>"Valleys"</button>
    </header>
    <Briefing/>
    <div class="stage">
      <Stage/>
      if game.valley.is_home() { <Arrival on.browse={@shows_atlas = true}/> }
    </div>
    <Controls/>
    if @shows_atlas { <Atlas on.close={@shows_atlas = false}/> }
  </main>
}
