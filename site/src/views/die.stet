import ../rules/dice { Face }

// The spots' places in a grid of three by three, counted along the rows.
table spots(face: Face) -> List<Int> {
  1    => [4]
  2    => [2, 6]
  3    => [2, 4, 6]
  4    => [0, 2, 6, 8]
  5    => [0, 2, 4, 6, 8]
  else => [0, 2, 3, 5, 6, 8]
}

pub view Die(face: Face, is_held: Bool) {
  <svg class="die" class.held={is_held} viewBox="0 0 60 60" aria-hidden="true">
    <rect width="60" height="60" rx="13"/>
    for spot in spots(face) {
      <circle cx={15 + 15 * (spot % 3)} cy={15 + 15 * (spot / 3)} r="5.6"/>
    }
  </svg>
}
