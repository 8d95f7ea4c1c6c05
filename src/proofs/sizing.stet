part of sizing

// If a license is never full, a replay with more of its seats goes the same way.
proof fn spare_seats_change_nothing(
  asks: [Ask],
  licenses: [License],
  index: Size,
  count: Size,
  more: Size,
) {
  require index < licenses.size, count <= more
  require every at: Moment {
    people_at(pools_after(asks, resized(licenses, index, count))[index].seated, at).size < count
  }

  spec small = resized(licenses, index, count)
  spec large = resized(licenses, index, more)
  claim every at, pool in pools_after(asks, small) {
    pool.seated == pools_after(asks, large)[at].seated
  }

  claim unseated(asks, small) == unseated(asks, large)

  if asks.last() is some(last) {
    earlier = asks[..asks.size - 1]

    spare_seats_change_nothing(earlier, licenses, index, count, more)

    // Both replays have seated the same stays, and that license has a free seat in each.
    prove every at, pool in pools_after(earlier, small) {
      pool.has_room_for(last) == pools_after(earlier, large)[at].has_room_for(last)
        and pool.already_seats(last) == pools_after(earlier, large)[at].already_seats(last)
    }

    prove plain_replay.choice(pools_after(earlier, small), last)
      == plain_replay.choice(pools_after(earlier, large), last)
  }
}
