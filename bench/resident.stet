// Measures the memory that this process holds, in bytes.
//
// The runtime keeps what's freed for a few seconds, before it returns that to the system.
import runtime
import tasks

pub fn now() -> Int {
  _ = tasks.sleep(100ms)  // The number is a sample, which has to be a new one.
  runtime.read(:resident) else panic("a native program knows its resident memory")
}

// Measures it once the runtime has had time to return all that was freed.
pub fn once_settled() -> Int {
  _ = tasks.sleep(8s)
  now()
}

// Measures it once it has fallen below `limit`, or else after 20 seconds.
pub fn once_below(limit: Int) -> Int {
  for _ in 0..200 {
    if now() < limit { break }
  }

  now()
}
