// The sentences that the page says about a hunt, and about the calf's rules.
import ../calf/habit { Habit }
import ../calf/tree { Answer }
import ../rules/dice { Wave, dice_count, wave_of }
import ../rules/floe { Floe, reef_limit }
import ../rules/game { Hunter }
import ../rules/hunt { Choice, Hunt, Move, Situation, max_rerolls }
import ../rules/water { Water }

const numbers = ["no", "one", "two", "three", "four", "five", "six"]

pub fn hunt_name(hunter: Hunter, number: Int) -> Text {
  if hunter == :player { "Your hunt {number}" } else { "The calf's hunt {number}" }
}

pub fn twist(water: Water) -> Text {
  match water {
    :open_sea => "Tall waves reach the fish, and enough alike tip the ice."
    :glacier => "Its ice never tips, so only height counts."
    :reef => "A wave taller than {reef_limit} breaks, and catches nothing."
    :crossing => "Glacier and Reef floes take turns, Glacier first."
  }
}

// Such as "three 5s" or "one 6".
pub fn set_name(wave: Wave) -> Text {
  "{numbers[wave.size]} {wave.face}{if wave.size == 1 { "" } else { "s" }}"
}

pub fn offer(now: Situation) -> Text {
  "{set_name(now.best_wave())} for {now.fish_in_reach()} fish"
}

pub fn prospects(now: Situation, wave: Wave) -> Text {
  keeping = "Keeping {set_name(wave)}: a {wave.chance_to_grow()}% chance of another."
  if now.is_safe() { "{keeping} A miss is safe." } else { "{keeping} A miss loses the whole floe." }
}

// What a reef means for the set that's about to be kept.
pub fn reef_warning(floe: Floe, wave: Wave) -> Text? {
  if floe.breaks(wave) {
    return "At {wave.height()}, {set_name(wave)} are too tall for the reef."
  }

  if floe.breaks(wave.grown()) { "One more {wave.face} would break on the reef." } else { none }
}

// Such as "thin ice", "glacier ice" or "thick ice at a reef".
pub fn floe_name(floe: Floe) -> Text {
  "{floe.ice.name} ice{if floe.has_reef { " at a reef" } else { "" }}"
}

pub fn floe_twist(floe: Floe) -> Text? {
  if floe.has_reef {
    return "At a reef, where a wave taller than {reef_limit} breaks."
  }

  if floe.ice == :glacier { "At a glacier, whose ice never tips." } else { none }
}

pub fn ending(hunt: Hunt) -> Text {
  floe = hunt.now.floe
  match hunt.outcome {
    none => ""
    some(:collapsed(wave)) => "No new {wave.face}. The wave collapses, and the fish get away."
    some(:sent(wave)) if floe.breaks(wave) =>
      "{why_it_went(hunt)}A wave of {wave.height()} broke on the reef, and caught nothing."
    some(:sent(wave)) if floe.is_tipped_by(wave) =>
      "{why_it_went(hunt)}The floe tips over! All {floe.fish()} fish slide off."
    some(:sent(wave)) if hunt.caught() == 0 =>
      "{why_it_went(hunt)}A wave of {wave.height()} is too low to reach any fish."
    some(:sent(wave)) => "{why_it_went(hunt)}A wave of {wave.height()} washes off {hunt.caught()} of {floe.fish()} fish."
  }
}

fn why_it_went(hunt: Hunt) -> Str {
  if hunt.now.best_wave().size == dice_count { return "Six alike! " }
  if hunt.now.rerolls == max_rerolls { "That was the last roll. " } else { "" }
}

pub fn rule(habit: Habit) -> Text {
  match habit {
    :send => "Send the wave"
    :biggest_set => "Keep the biggest set"
    :tallest_wave => "Keep the tallest wave"
    :nearest(6) => "Keep the highest number"
    :nearest(1) => "Keep the lowest number"
    :nearest(face) => "Keep {face}s, or the nearest"
  }
}

pub fn meaning(habit: Habit) -> Text {
  match habit {
    :send => "The calf stops rolling, and takes the fish that are in reach."
    :biggest_set => "The calf keeps the number that most dice show, or the higher of two that tie."
    :tallest_wave => "The calf keeps the set that adds up to most, or the higher number if two tie."
    :nearest(6) => "The calf keeps the highest number, however few dice show it."
    :nearest(1) => "The calf keeps the lowest number, however few dice show it."
    :nearest(face) => "The calf keeps the number nearest to {face}, or the higher of two that tie."
  }
}

// Such as "keep two 5s".
pub fn plan(now: Situation, choice: Choice) -> Text {
  match choice {
    :send => "send the wave"
    :keep(face) => "keep {set_name(wave_of(now.dice, face))}"
  }
}

// A branch as a line of questions and their answers.
pub fn reasons(branch: [Answer]) -> Text {
  if branch.is_empty() { return "I only know one rule." }
  branch.map(step => "{step.question.text} {if step.is_yes { "Yes" } else { "No" }}.").join(" ")
}

pub fn deed(move: Move) -> Text {
  now = move.situation
  roll = if now.is_safe() { "a safe roll" } else { "a risky roll" }
  match move.choice {
    :send => "Sent {set_name(now.best_wave())} before {roll}"
    :keep(face) => "Kept {set_name(wave_of(now.dice, face))} for {roll}"
  }
}
