import icons { Icon }
import widgets/dialog
import ./scene/scene { Scene }
import ./session
import ./views/mind { Mind }
import ./views/tray { Tray }

view Page() {
  <main class="game dark">
    <Header/>
    <section class="panel" aria-label="The hunt">
      <Scene stage={session.stage}/>
      <Tray/>
    </section>
    <Mind/>
    <dialog.ConfirmDialog/>
  </main>
}

view Header() {
  <header>
    <h1>"Teach the Calf to Roll"</h1>
    <span class="sea">"Sea {session.game.sea}"</span>
    <button class="ghost" on.click={session.start_over()}>
      <Icon name={icons.rotate_ccw}/>"New game"
    </button>
  </header>
}
