// The best score in each water. Each has a slot of its own, so saving one can't disturb another.
import storage
import ./rules/water { Water }

// This was the only one before there were waters.
live open_sea = storage.slot("best", 0, shows_notice: false)
live glacier = storage.slot("best-glacier", 0, shows_notice: false)
live reef = storage.slot("best-reef", 0, shows_notice: false)
live crossing = storage.slot("best-crossing", 0, shows_notice: false)

pub fn score_in(water: Water) -> Int? {
  match water {
    :open_sea => @open_sea.found
    :glacier => @glacier.found
    :reef => @reef.found
    :crossing => @crossing.found
  }
}

pub fn record(water: Water, score: Int) {
  match water {
    :open_sea => @open_sea.change(it => it = max(it, score))
    :glacier => @glacier.change(it => it = max(it, score))
    :reef => @reef.change(it => it = max(it, score))
    :crossing => @crossing.change(it => it = max(it, score))
  }
}
