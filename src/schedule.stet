// The order in which ranges are restored: those that a read is waiting for, then the rest in order.

pub data Turn { range: Size, is_for_read: Bool }

pub type Schedule {
  pub readonly count: Size,
  pub readonly finished: Set<Size>,
  first_pending: Size,
}
  claim @first_pending <= @count and every range in 0..@first_pending { @finished.has(range) }
  claim @first_pending == @count or not @finished.has(@first_pending)

pub fn Schedule.new(count: Size, finished: [Size]) -> Schedule {
  claim result.count == count
  claim every range: Size { result.finished.has(range) == finished.has(range) }

  done = Set.of(finished)
  Schedule { count, first_pending: skip_finished(done, 0, count), finished: done }
}

pub fn Schedule.is_pending(self, range: Size) -> Bool {
  range < @count and not @finished.has(range)
}

pub fn Schedule.next(self, wanted: [Size]) -> Turn? {
  // No range is restored twice, and none is left out.
  claim if result is some(turn) { turn.range < @count and not @finished.has(turn.range) }
  claim if result is none {
    every range in 0..@count { @finished.has(range) }
  }

  // A read never waits behind a range that nobody asked for.
  claim every range in wanted {
    if range < @count and not @finished.has(range) {
      result is some(turn) and turn.is_for_read and wanted.has(turn.range)
    }
  }

  // Otherwise it's one pass, from first to last.
  claim if result is some(turn) and not turn.is_for_read {
    every range in 0..turn.range { @finished.has(range) }
  }

  if wanted.first_where(range => @is_pending(range)) is some(range) {
    return Turn { range, is_for_read: true }
  }

  if @first_pending < @count { Turn { range: @first_pending, is_for_read: false } } else { none }
}

pub fn Schedule.finish(edit self, range: Size) {
  claim @count == old @count
  claim every other: Size {
    @finished.has(other) == (other == range or (old @finished).has(other))
  }

  @finished.add(range)
  @first_pending = skip_finished(@finished, @first_pending, @count)
}

fn skip_finished(finished: Set<Size>, start: Size, count: Size) -> Size {
  var range = start
  while range < count and finished.has(range) { range += 1 }
  range
}

test "a wanted range goes first, and the pass then steps over it" {
  var schedule = Schedule(5, [1]), order = List<Size>()
  while schedule.next([1, 99, 3]) is some(turn) {
    order.push(turn.range)
    schedule.finish(turn.range)
  }

  expect order == [3, 0, 2, 4]
}
