// How well a calf was taught. Ten floes are mostly luck, so it's tried on many more.
import ../rules/game { hunts_per_half }
import ../rules/sea { hunt_in }
import ./tree { Tree }

pub const practice_floes = 1000

// No game is played in this sea, and every calf is tried in it.
const practice_sea = 0

// What a calf catches on the first floes of a sea.
pub fn catch_alone(tree: Tree, sea: Int, floes: Int) -> Int {
  var caught = 0
  for index in 0..floes {
    var hunt = hunt_in(sea, index)
    while not hunt.is_over() { _ = hunt.play(tree.decide(hunt.now).choice) }
    caught += hunt.caught()
  }

  caught
}

// The calf's average catch in half a game, to the nearest fish.
pub fn skill(tree: Tree) -> Int {
  halves = practice_floes / hunts_per_half
  (catch_alone(tree, practice_sea, practice_floes) + halves / 2) / halves
}

// The best trees that we've found average 58.
pub table Rank  | least_skill: Int | title: Str {
  bubble_blower | 0                | "Bubble blower"
  splasher      | 30               | "Splasher"
  wave_maker    | 44               | "Wave maker"
  floe_tipper   | 51               | "Floe tipper"
  pod_leader    | 56               | "Pod leader"
}

pub fn rank_for(average: Int) -> Rank {
  Rank.all.last_where(rank => rank.least_skill <= average) else :bubble_blower
}
