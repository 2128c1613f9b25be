import ./frontier

test "a limit is read in powers of 1,024, and printed in its largest whole unit" {
  expect Limit.read(each("64M", "64MB", "64MiB", "65536K", "67108864")) == Limit { bytes: 64 << 20 }
  expect ["2G", "1.5G", "8193K", "9000001"].map(text => Limit.read(text)?.text())
    == ["2G", "1536M", "8193K", "9000001"]
}

test "a limit that's too small to start in is refused" {
  expect Limit.read(each("", "64", "7M", "-8M", "lots")) is none
}

test "a limit has a budget for each tier up to it, less the other shares" {
  expect Limit { bytes: each(8, 15) << 20 }.budgets(0, 1) == [2 << 20]
  expect Limit { bytes: each(64, 255) << 20 }.budgets(1024, 1)
    == [2048 - 640, 10_240 - 640, 59_392 - 640].map(kilobytes => kilobytes << 10)
}

test "a drawing that's too large for a lower tier leaves it half of its spare memory" {
  expect Limit { bytes: 64 << 20 }.budgets(20_480, 1) == [1 << 20, 5 << 20, 46_592 << 10]
}

test "the largest limit leaves every node a u32" {
  limit = Limit { bytes: Int.max_value() }
  max_states =
    (limit.budgets(0, 1).max() else panic("there's always a budget")) / frontier.bytes_per_state(1)
  expect frontier.trail_capacity(max_states, limit.max_squares(1)) < 1 << 32
}
