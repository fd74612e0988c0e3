// What the page says before a game is given up, and when a yes comes too late.
import widgets/dialog
import widgets/toasts
import ./rules/water { Water }

// A hunt's number counts from 1.
pub type Prompt = replace_saved_game | go_back | start_over(Water) | teach_again(hunt_number: Int)

// Shows the question, and returns true for a yes.
pub fn confirm(prompt: Prompt) -> Bool {
  match prompt {
    :replace_saved_game => await dialog.confirm(
      "Replace your saved game?",
      detail: "This browser keeps one game, so playing here loses the one that you haven't finished.",
      accept: "Replace it",
      decline: "Keep it",
      is_destructive: true,
    )
    :go_back => await dialog.confirm(
      "Leave this game?",
      detail: "It isn't saved, so you'll lose it if you go back to the other one.",
      accept: "Leave it",
      decline: "Keep playing",
      is_destructive: true,
    )
    :start_over(water) => await dialog.confirm(
      "Leave this game?",
      detail: "You'll start again in the {water.title}, with a calf that knows nothing.",
      accept: "Start over",
      decline: "Keep playing",
    )
    :teach_again(hunt_number) => await dialog.confirm(
      "Teach again from your hunt {hunt_number}?",
      detail: "This game isn't over. You'll lose that hunt and any later ones.",
      accept: "Teach again",
      decline: "Keep playing",
      is_destructive: true,
    )
  }
}

pub fn explain_lapse() {
  toasts.show(
    "Nothing happened, because the game changed in another tab.",
    kind: :warning,
    duration: 10s,
  )
}
