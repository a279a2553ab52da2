import ./samples { at }

expect at([2]).child(1) == at([2, 1])
expect distance(at([]), at([])) == 0
expect distance(at([]), at([3, 1])) == 2
expect distance(at([1, 2]), at([1, 3])) == 2

// Branch numbers that agree again below a fork aren't a shared ancestor.
expect distance(at([1, 5, 5]), at([2, 5, 5])) == 6

// With only two numbers, generated paths often begin alike.
type FewBranches = Int where 1 <= it <= 2

test "a distance is the number of steps that two climbers take to meet" (
  first: List<FewBranches>,
  second: List<FewBranches>,
) {
  var a = copy first, b = copy second, steps = 0
  while a != b {
    _ = if a.size > b.size { a.pop() } else { b.pop() }
    steps += 1
  }

  expect distance(at(first.map(n => n)), at(second.map(n => n))) == steps
}
