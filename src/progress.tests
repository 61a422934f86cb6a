test "it agrees with a plain list of the pieces" (arrivals: List<u8>) {
  var progress = Progress(), model = List<Int>()
  for arrival in arrivals {
    index = Int(arrival % 12)
    progress.add(index)
    model.push(index)
    for other in -1..14 { expect progress.has(other) == model.has(other) }
    expect not model.has(progress.first_missing)
  }
}

test "the largest photo can arrive backward" {
  var progress = Progress()
  for index in reverse 0..max_pieces { progress.add(index) }
  expect progress.first_missing == max_pieces and progress.ahead.is_empty()
}
