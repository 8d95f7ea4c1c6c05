part of plain_replay

// So a replay that's over a limit partway through would be over it at the end.
pub proof fn refusals_only_grow(asks: [Ask], done: Int, licenses: [License], interval: Duration) {
  require 0 <= done <= asks.size

  spec (so_far, all) =
    (refused(asks[..done], licenses, interval), refused(asks, licenses, interval))
  claim so_far.size <= all.size
  claim every part: attempts.Part {
    attempts.count_in(so_far, part) <= attempts.count_in(all, part)
  }

  if done < asks.size {
    refusals_only_grow(asks[..asks.size - 1], done, licenses, interval)
  }
}
