import ./keys
import ./panel { Briefing, Controls }
import ./stage { Stage }

view Page() {
  <main class="game dark" on.keydown={keys.press(event)}>
    <header class="masthead"><h1>"Snow Under the Midnight Sun"</h1></header>
    <Briefing/>
    <div class="stage"><Stage/></div>
    <Controls/>
  </main>
}
