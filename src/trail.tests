test "a trail and its copy grow apart" {
  var trail = Trail<Int>()
  for item in [1, 2, 3] { trail.push(item) }
  var other = copy trail
  trail.push(4)
  other.push(5)
  expect trail.last_where(item => item % 2 == 1) == 3
  expect other.last_where(item => item % 2 == 0) == 2
  expect other.last_where(item => item > 5) is none
  expect trail.last_where(item => item > 3) == 4 and other.last_where(item => item > 3) == 5
}

test "a long trail is searched and dropped without running out of stack" {
  var trail = Trail<Int>()
  for item in 0..1_000_000 { trail.push(item) }
  expect trail.last_where(item => item == 0) == 0
}
