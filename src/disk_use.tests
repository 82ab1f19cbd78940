// Measures what a test has asked of its fake disk.

pub fn bytes_read() -> Int {
  Disk.read_at.calls.sum(call => if call.result is some(:ok(count)) { count } else { 0 })
}
