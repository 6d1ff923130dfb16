// Builds the timelines of two solvers, from what each had sent and received at each point.
fn pair(first: [(Size, Size)], second: [(Size, Size)]) -> List<Timeline> {
  [
    first.map(((sent, got)) => Point { mark: :checkpoint(1), sent: [0, sent], received: [0, got] }),
    second.map(((sent, got)) => Point {
      mark: :checkpoint(1),
      sent: [sent, 0],
      received: [got, 0],
    }),
  ]
}

test "a message that's sent and not yet received moves nobody" {
  expect latest_fitting(pair([(0, 0), (3, 0)], [(0, 0), (0, 1)]), [1, 1]) == [1, 1]
}

test "a receiver goes back to just before the message that its sender has forgotten" {
  timelines = pair([(0, 0), (1, 0), (2, 0)], [(0, 0), (0, 1), (0, 2)])
  expect latest_fitting(timelines, [1, 2]) == [1, 1]
}

test "of two points with the same counts, the later one is chosen" {
  expect latest_fitting(pair([(0, 0), (1, 0)], [(0, 0), (0, 0), (0, 1)]), [0, 2]) == [0, 1]
}

test "one rollback can force the next, all the way to the beginning" {
  timelines = pair([(0, 0), (1, 0), (2, 1), (3, 2)], [(0, 0), (0, 1), (1, 2), (2, 3)])
  expect latest_fitting(timelines, [2, 3]) == [2, 2]

  staggered = pair([(0, 0), (1, 1), (2, 2), (3, 2)], [(0, 0), (0, 1), (1, 2), (2, 3)])
  expect latest_fitting(staggered, [2, 3]) == [0, 0]
}
