const one_read: Operation =
  :read(Read { reader: 0, fetch: :chunk(0), blocks: 25 }, :to_reader(0, :chunk(0, [])))

const one_write: Operation = :write(50, :to_merger(0, :seal_stored(0)))

test "operations run in order, and each costs a seek and its blocks" {
  var drive = Drive()
  expect drive.submit(one_write)
  expect not drive.submit(one_read)
  expect drive.current_duration() == 10ms
  expect drive.finish_current() == one_write
  expect drive.current_duration() == 9ms
  expect drive.finish_current() == one_read
  expect drive.current_duration() is none
  expect drive.usage == DiskUsage { reads: 1, writes: 1, busy: 19ms }
}

test "a read is repeated only once the first has finished" {
  var drive = Drive()
  expect drive.submit(one_read)
  expect not drive.submit(one_read)
  _ = drive.finish_current()
  expect drive.current_duration() is none
  expect drive.submit(one_read)
}

test "a crash abandons what's queued" {
  var drive = Drive()
  _ = drive.submit(one_read)
  _ = drive.submit(one_write)
  drive.crash()
  expect drive.current_duration() is none and drive.usage == DiskUsage {}
  expect drive.submit(one_read)
}
