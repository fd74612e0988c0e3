import icons { Icon }
import widgets/dialog
import ./rules/game { hunts_per_half }
import ./scene/scene { Scene }
import ./session
import ./views/mind { Mind }
import ./views/review { Review }
import ./views/scorecard { Scorecard }
import ./views/tray { Tray }
import ./views/words

view Page() {
  <main class="game dark">
    <Header/>
    <section class="panel" aria-label="The hunt">
      <Scene stage={session.stage}/>
      <h2 id="caption">
        "{words.hunt_name(session.game.hunter(), session.game.hunt_number())} of {hunts_per_half}"
      </h2>
      <Tray/>
    </section>
    <Mind/>
    <Scorecard game={session.game}/>
    <Review game={session.game}/>
    <dialog.ConfirmDialog/>
  </main>
}

view Header() {
  <header>
    <h1>"Teach the Calf to Roll"</h1>
    <span class="sea">"Sea {session.game.sea}"</span>
    <button class="ghost" on.click={session.start_over()}>
      <Icon name={icons.rotate_ccw}/>"New game"
    </button>
  </header>
}
