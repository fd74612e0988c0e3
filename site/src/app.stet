import ./scene/scene { Scene }
import ./session
import ./views/mind { Mind }
import ./views/tray { Tray }

view Page() {
  <main class="game dark">
    <header><h1>"Teach the Calf to Roll"</h1></header>
    <section class="panel" aria-label="The hunt">
      <Scene stage={session.stage}/>
      <Tray/>
    </section>
    <Mind/>
  </main>
}
