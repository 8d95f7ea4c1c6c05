part of sizing

spec fn more_change_nothing(asks: [Ask], licenses: [License], index: Size, count: Size) -> Bool {
  every more: Size {
    if more >= count {
      go_alike(asks, resized(licenses, index, count), resized(licenses, index, more))
    }
  }
}

// If a license has never been full, the next ask goes the same way with more of its seats.
proof fn spare_seats_change_nothing(
  asks: [Ask],
  done: Size,
  licenses: [License],
  index: Size,
  count: Size,
) {
  require index < licenses.size, done < asks.size
  require more_change_nothing(asks[..done], licenses, index, count)
  require every at: Moment {
    people_at(pools_after(asks[..done], resized(licenses, index, count))[index].seated, at).size
      < count
  }

  claim more_change_nothing(asks[..done + 1], licenses, index, count)

  (earlier, next, small) = (asks[..done], asks[done], resized(licenses, index, count))
  prove every more: Size {
    if more >= count {
      go_alike(asks[..done + 1], small, resized(licenses, index, more))
    }
  } by {
    large = resized(licenses, index, more)

    // Both replays have seated the same stays, and that license has a free seat in each.
    prove every at, pool in pools_after(earlier, small) {
      pool.has_room_for(next) == pools_after(earlier, large)[at].has_room_for(next)
        and pool.already_seats(next) == pools_after(earlier, large)[at].already_seats(next)
    }

    prove plain_replay.choice(pools_after(earlier, small), next)
      == plain_replay.choice(pools_after(earlier, large), next)
  }
}

proof fn next_count_goes_alike(asks: [Ask], licenses: [License], index: Size, count: Size) {
  require index < licenses.size, count < seats.unlimited
  require more_change_nothing(asks, licenses, index, count)
  claim go_alike(asks, resized(licenses, index, count), resized(licenses, index, count + 1))
  claim more_change_nothing(asks, licenses, index, count + 1)
}

proof fn more_seats_fail_too(
  wanted: Demand,
  done: Size,
  licenses: [License],
  index: Size,
  count: Size,
  limits: Limits,
) {
  require index < licenses.size, done <= wanted.asks.size
  require more_change_nothing(wanted.asks[..done], licenses, index, count)
  require not limits.are_met(
    wanted,
    licenses[index].programs,
    0,
    refused(wanted.asks[..done], resized(licenses, index, count), wanted.retry_interval),
  )

  claim every more: Size {
    if more >= count { not is_enough(wanted, licenses, index, more, limits) }
  } by {
    refusals_only_grow(wanted.asks, done, resized(licenses, index, more), wanted.retry_interval)
  }
}
