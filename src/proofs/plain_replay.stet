part of plain_replay

// So a replay that's over a limit partway through would be over it at the end.
pub proof fn refusals_only_grow(asks: [Ask], done: Int, licenses: [License], interval: Duration) {
  require 0 <= done <= asks.size

  spec (so_far, all) =
    (refused(asks[..done], licenses, interval), refused(asks, licenses, interval))
  claim so_far.size <= all.size
  claim every name: Text {
    attempts.count_of(so_far, name) <= attempts.count_of(all, name)
  }

  claim every programs: List<Name> {
    attempts.count_for(so_far, programs) <= attempts.count_for(all, programs)
  }

  if done < asks.size {
    refusals_only_grow(asks[..asks.size - 1], done, licenses, interval)
  }
}
