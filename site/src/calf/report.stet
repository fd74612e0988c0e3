// How well a calf was taught. Ten floes are mostly luck, so it's tried on many more.
import ../rules/game { hunts_per_half }
import ../rules/sea { hunt_in }
import ../rules/water { Water }
import ./tree { Tree }

pub const practice_floes = 1000

// No game is played in this sea, and every calf is tried in it.
const practice_sea = 0

// What a calf catches on the first floes of a sea.
pub fn catch_alone(tree: Tree, sea: Int, water: Water, floes: Int) -> Int {
  var caught = 0
  for index in 0..floes {
    var hunt = hunt_in(sea, water, index)
    while not hunt.is_over() { _ = hunt.play(tree.decide(hunt.now).choice) }
    caught += hunt.caught()
  }

  caught
}

// The calf's average catch in half a game, to the nearest fish.
pub fn skill(tree: Tree, water: Water) -> Int {
  halves = practice_floes / hunts_per_half
  (catch_alone(tree, practice_sea, water, practice_floes) + halves / 2) / halves
}

// The skill at which each rank starts, in each water. The best trees that we've found average 58 in
// the Open Sea.
pub table Rank  | title: Str      | open_sea: Int | glacier: Int | reef: Int | crossing: Int {
  bubble_blower | "Bubble blower" | 0             | 0            | 0         | 0
  splasher      | "Splasher"      | 30            | 25           | 21        | 22
  wave_maker    | "Wave maker"    | 44            | 36           | 31        | 33
  floe_tipper   | "Floe tipper"   | 51            | 42           | 35        | 38
  pod_leader    | "Pod leader"    | 56            | 46           | 39        | 42
}

pub fn Rank.least_skill(self, water: Water) -> Int {
  match water {
    :open_sea => @open_sea
    :glacier => @glacier
    :reef => @reef
    :crossing => @crossing
  }
}

pub fn rank_for(average: Int, water: Water) -> Rank {
  Rank.all.last_where(rank => rank.least_skill(water) <= average) else :bubble_blower
}
