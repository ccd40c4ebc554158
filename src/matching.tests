test "a line moves aside for one that has no other spare" {
  expect assign([[0, 1], [0]], 2) == [1, 0]
}

test "a whole chain of lines moves aside" {
  expect assign([[0, 1], [1, 2], [2, 3], [0]], 4) == [1, 2, 3, 0]
}

test "the earlier line keeps a spare that two lines need" {
  expect assign([[0], [0], []], 1) == [0, none, none]
}

test "there may be no lines or no spares" {
  expect assign([], 3).is_empty()
  expect assign([[]], 0) == [none]
}

// Tries every assignment that avoids the `used` spares, and returns the most lines that any serves.
pub fn most_served(options: [List<Size>], used: [Size] = []) -> Int {
  spares = options.first() else return 0
  var most = most_served(options[1..], used)
  for spare in spares {
    if not used.has(spare) {
      most = max(most, 1 + most_served(options[1..], used + [spare]))
    }
  }

  most
}

test "serves as many of the first lines as trying every assignment does" (wiring: [[Bool; 4]; 6]) {
  options = wiring.map(row => List.filled_by(4, spare => Size(spare)).filter(spare => row[spare]))
  assignment = assign(options, 4)
  for count in 0..=options.size {
    expect assignment[..count].count(spare => spare is not none) == most_served(options[..count])
  }

  for line, choice in assignment {
    if choice is some(spare) {
      expect options[line].has(spare) and assignment.count(other => other == spare) == 1
    }
  }
}

test "a rival is as good only if it's allowed, and serves as many of the first lines" {
  options: List<List<Size>> = [[0], [0, 1], [1]]
  best = assign(options, 2)
  expect is_as_good(options, [0, none, 1], best, 3)
    and not is_as_good(options, [0, none, 1], best, 2)
  rival: Assignment = each([0, 0, 1], [1, 0, none], [0, 1])
  expect not is_as_good(options, rival, best, 2)
}
