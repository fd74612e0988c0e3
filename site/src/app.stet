import widgets/dialog
import widgets/toasts
import ./controls
import ./keys
import ./rules/game { Game, hunts_per_half }
import ./saving { Saved }
import ./scene/pen { CanvasLettering, Lettering }
import ./scene/scene { Scene }
import ./session
import ./shown
import ./views/header { Header }
import ./views/mind { Mind }
import ./views/results { Results }
import ./views/review { Review }
import ./views/scorecard { Scorecard }
import ./views/tray { Tray }
import ./views/waters { Waters }
import ./views/words

with Lettering = CanvasLettering {}

// No control gives up a saved game without asking.
claim before session.save(given_up) { given_up is none or dialog.confirm returned true }

// Nor does one give up the game on the table, saved or not.
claim before controls.leave_for(next) {
  not Saved.of(session.game).would_lose_progress_to(next) or dialog.confirm returned true
}

claim never uses session.open except [controls.leave_for, session.follow_other_tab]

// Nor does following another tab, if that tab can't have asked about this game.
claim before session.open(next) {
  not (session.is_only_here and Saved.of(session.game).would_lose_progress_to(next))
    or dialog.confirm returned true
}

view Page() {
  <main class="game dark" on.keydown={keys.hear(event)}>
    <Header/>
    <section class="panel" aria-label="The hunt">
      <Scene stage={shown.stage}/>
      if session.game.phase == :finished and session.game.tree is some(tree) {
        <Results game={session.game} tree={tree}/>
      } else {
        <Caption game={session.game}/>
        <Tray/>
      }
    </section>
    <Mind/>
    <Scorecard game={session.game}/>
    <Review game={session.game}/>
    <Waters/>
    <dialog.ConfirmDialog/>
    <toasts.ToastList/>
  </main>
}

view Caption(game: Game) {
  <h2 id="caption">"{words.hunt_name(game.hunter(), game.hunt_number())} of {hunts_per_half}"</h2>
}
