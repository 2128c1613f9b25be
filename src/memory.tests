import ./frontier

test "a limit is read in powers of 1,024, and printed in its largest whole unit" {
  expect Limit.read(each("64M", "64MB", "64MiB", "65536K", "67108864")) == Limit { bytes: 64 << 20 }
  expect ["2G", "1.5G", "8193K", "9000001"].map(text => Limit.read(text)?.text())
    == ["2G", "1536M", "8193K", "9000001"]
}

test "a limit that's too small to start in is refused" {
  expect Limit.read(each("", "64", "7M", "-8M", "lots")) is none
}

test "the largest limit leaves every node a u32" {
  limit = Limit { bytes: Int.max_value() }
  max_states = limit.search_bytes(0, 1) / frontier.bytes_per_state(1)
  expect frontier.trail_capacity(max_states, limit.max_squares(1)) < 1 << 32
}
