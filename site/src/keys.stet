// The keyboard. A key that doesn't apply just now does nothing.
import widgets/shortcuts { Command }
import ./controls
import ./playback
import ./rules/dice { Face, faces }
import ./session

pub type Action = pick(Face) | roll | send | next | play

pub const letter_commands: List<Command<Action>> = [
  Command { id: Action.roll, label: "Roll the other dice", keys: "r" },
  Command { id: Action.send, label: "Send the wave", keys: "s" },
  Command { id: Action.next, label: "Next floe, or the calf's next step", keys: "n" },
  Command { id: Action.play, label: "Start or pause the calf", keys: "p" },
]

const commands = letter_commands
  + faces.map(face => Command { id: Action.pick(face), label: "Pick the {face}s", keys: "{face}" })

var listener = shortcuts.Listener()

pub fn hear(event: KeyEvent) {
  // A key that's held down mustn't go on to take a risky roll.
  if event.repeat {
    if event.key == "Enter" { event.prevent_default() }
    return
  }

  chosen = @listener.press(event, commands) else return
  match chosen {
    :pick(face) => controls.pick(face)
    :roll => controls.roll()
    :send => if session.is_players_turn { controls.press(:choose(:send)) }
    :next if session.game.phase == :watching => playback.step()
    :next => if session.game.hunt.is_over() { controls.press(:swim_on) }
    :play => playback.toggle()
  }
}
