test "each way round a strip visits every place once, and the other way undoes it" {
  length = Length(each(2..=8))
  var forward = List<Int>(), backward = List<Int>(), ahead: Place = 0, behind: Place = 0
  for _ in 0..length {
    (ahead, behind) =
      (Direction.forward.neighbor(ahead, length), Direction.backward.neighbor(behind, length))
    forward.push(ahead)
    backward.push(behind)
  }

  expect forward == [1, 2, 3, 4, 5, 6, 7][..length - 1] + [0]
  expect backward == [7, 6, 5, 4, 3, 2, 1, 0][8 - length..]
}
