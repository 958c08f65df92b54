const start = MonotonicTime.distant_past()

// Returns what senders 0, 1 and so on are granted.
fn Outstanding.tick(edit self, at: Duration, total: Rate, portions: [Rate]) -> List<Rate> {
  @begin_tick(total, start + at)
  List.filled_by(portions.size, i => @grant(TransferId(u64(i)), portions[i]))
}

test "a share changes hands once the grant that gave it has lapsed" {
  var outstanding = Outstanding()
  expect outstanding.tick(0s, 100, [80, 20]) == [80, 20]
  expect outstanding.tick(50ms, 100, [0, 100]) == [0, 20]
  expect outstanding.tick(1s, 110, [0, 110]) == [0, 30]
  expect outstanding.tick(1010ms, 110, [0, 110]) == [0, 110]
}

test "a cut, and the climb after it, don't wait for anything" {
  var outstanding = Outstanding()
  expect outstanding.tick(0s, 100, [80, 20]) == [80, 20]
  expect outstanding.tick(50ms, 50, [40, 10]) == [40, 10]
  expect outstanding.tick(100ms, 60, [48, 12]) == [48, 12]
}

test "after a cut, senders can't keep the old total by taking turns" {
  var outstanding = Outstanding()
  expect outstanding.tick(0s, 100, [50, 50]) == [50, 50]
  expect outstanding.tick(50ms, 50, [50, 0]) == [50, 0]
  expect outstanding.tick(100ms, 50, [0, 50]) == [0, 0]
}
