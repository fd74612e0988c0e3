import ./scene/scene { Scene }
import ./session

view Page() {
  <main class="game dark">
    <header><h1>"Teach the Calf to Roll"</h1></header>
    <section class="hunt" aria-label="The hunt">
      <Scene stage={session.stage}/>
    </section>
  </main>
}
