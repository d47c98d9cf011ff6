// The ways of putting episodes in order.

// Takes one item from each lane in turn. A lane that runs out loses its turn.
pub fn take_turns(lanes: [List<Size>]) -> List<Size> {
  var mixed = List<Size>(), open = List.filled_by(lanes.size, at => at), round = 0
  while not open.is_empty() {
    open.retain(lane => round < lanes[lane].size)
    for lane in open { mixed.push(lanes[lane][round]) }
    round += 1
  }

  mixed
}

expect take_turns([[1, 2, 3], [], [4], [5, 6]]) == [1, 4, 5, 2, 6, 3]
