// Work that's counted, and how long it would take on one spinning disk. Real times would hide the
// lesson, since the machine at hand probably has no disk arm, and caches everything.

pub const seek_time = 8ms
pub const megabytes_per_second = 150

// A seek is a move to another file, or to another place in the same one.
pub data Effort {
  changes: Size = 0,
  seeks: Size = 0,
  bytes_read: Size = 0,
  bytes_written: Size = 0,
}

pub fn total(parts: [Effort]) -> Effort {
  Effort {
    changes: parts.sum(part => part.changes),
    seeks: parts.sum(part => part.seeks),
    bytes_read: parts.sum(part => part.bytes_read),
    bytes_written: parts.sum(part => part.bytes_written),
  }
}

pub fn Effort.disk_time(self) -> Duration {
  seek_time * @seeks + 1us * (@bytes_read + @bytes_written).ceil_div(megabytes_per_second)
}

expect Effort { seeks: 125, bytes_read: 100_000_000, bytes_written: 50_000_000 }.disk_time() == 2s
