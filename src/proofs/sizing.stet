part of sizing

import ../attempts

// So a replay that's over the limit partway through would be over it at the end.
proof fn refusals_only_grow(asks: [Ask], done: Int, licenses: [License], interval: Duration) {
  require 0 <= done <= asks.size

  spec (so_far, all) =
    (refused(asks[..done], licenses, interval), refused(asks, licenses, interval))
  claim so_far.size <= all.size
  claim every name: Text {
    attempts.count_of(so_far, name) <= attempts.count_of(all, name)
  }

  if done < asks.size {
    refusals_only_grow(asks[..asks.size - 1], done, licenses, interval)
  }
}

// If a license is never full, a replay with more of its seats goes the same way.
proof fn spare_seats_change_nothing(
  asks: [Ask],
  licenses: [License],
  index: Size,
  count: Size,
  more: Size,
) {
  require index < licenses.size, count <= more
  require every at: Moment {
    people_at(pools_after(asks, resized(licenses, index, count))[index].seated, at).size < count
  }

  spec small = resized(licenses, index, count)
  spec large = resized(licenses, index, more)
  claim every at, pool in pools_after(asks, small) {
    pool.seated == pools_after(asks, large)[at].seated
  }

  claim unseated(asks, small) == unseated(asks, large)

  if asks.last() is some(last) {
    earlier = asks[..asks.size - 1]

    spare_seats_change_nothing(earlier, licenses, index, count, more)

    // Both replays have seated the same stays, and that license has a free seat in each.
    prove every at, pool in pools_after(earlier, small) {
      pool.has_room_for(last) == pools_after(earlier, large)[at].has_room_for(last)
        and pool.already_seats(last) == pools_after(earlier, large)[at].already_seats(last)
    }

    prove plain_replay.choice(pools_after(earlier, small), last)
      == plain_replay.choice(pools_after(earlier, large), last)
  }
}
