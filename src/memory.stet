// When views are put off, so that there's always memory left to close a day.
import error
import runtime

const bytes_kept_for_closing = 25 << 20

// The store would take views until three quarters of memory was used, and from then on a step of
// closing can't run. Stopping much sooner would put them off for good on a server with 200M, where
// the store's caches come to hold half.
pub fn has_room_for_views() -> Bool {
  limit = runtime.read(:memory_limit) else return true
  used = runtime.read(:memory_long_lived) else return true
  used < limit / 4 * 3 - bytes_kept_for_closing
}

// The reply to a batch that's put off.
pub fn shortage() -> error.Error {
  error.with_retry_after(error.new(507, "memory is short", code: "memory"), 1m)
}
