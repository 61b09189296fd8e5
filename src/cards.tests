const cup = Line { material: "Cup", chute: :cartons }
const old_tray = Line { material: "Tray", chute: :plastics }
const new_tray = Line { material: "Tray", chute: :residue }

test "a card that's right needs nothing" {
  expect corrections([cup, old_tray], [cup, old_tray]).is_empty()
  expect corrections([], []).is_empty()
}

test "a new chute is one correction, and lines count from 1" {
  expect corrections([cup, old_tray], [cup, new_tray])
    == [Correction { number: 2, printed: old_tray, correct: new_tray }]
}

test "a line that's missing is to be added, and one that's left over removed" {
  expect corrections([], [cup]) == [Correction { number: 1, printed: none, correct: cup }]
  expect corrections([old_tray, cup], [old_tray])
    == [Correction { number: 2, printed: cup, correct: none }]
}
