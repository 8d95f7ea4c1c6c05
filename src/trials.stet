// Replays that only count their refusals, and stop once there are too many.
import ./attempts { Attempt }
import ./demand { Ask, Demand }
import ./holds { Holds }
import ./licenses { License, resized }
import ./lookups { Lookups }
import ./plain_replay { pools_after, refused, unseated }
import ./quotas { Tally }
import ./replay { Pool }

// A replay that's under way. It ends as soon as there are more refusals than are permitted.
pub type Trial {
  pub readonly licenses: ProofOnly<List<License>>,
  pub readonly most_refusals: Size,
  pub readonly replayed: Size = 0,  // How many of the asks it has got through.
  pub readonly is_permitted: Bool = true,
  pub readonly refusals: Size = 0,
  pub readonly pools: List<Pool>,
  holds: Holds?,
  last_tries: Map<Size, Moment> = Map(),
  tally: Tally = Tally(),
}

// A plan lowers `most` as it finds better mixes, so that isn't one of the quotas.
pub spec fn permits(turned_away: [Attempt], wanted: Demand, lookups: Lookups, most: Size) -> Bool {
  turned_away.size <= most and lookups.quotas.permit(turned_away, wanted)
}

// It's where a plain replay of its licenses would be, after as many asks.
pub spec fn Trial.is_true_to(self, wanted: Demand, lookups: Lookups) -> Bool {
  if @replayed > wanted.asks.size { return false }
  done = wanted.asks[..@replayed]
  turned_away = refused(done, @licenses, wanted.retry_interval)
  lookups.are_for(wanted, @licenses)
    and @is_permitted == permits(turned_away, wanted, lookups, @most_refusals)
    and @refusals == turned_away.size
    and replay.plain_pools(@pools) == pools_after(done, @licenses)
    and replay.peaks_cover(@pools)
    and replay.are_pools_of(@pools, @licenses)
    and replay.are_holds_of(@holds, replay.plain_pools(@pools))
    and finds_retries(@last_tries, lookups.askers, wanted, unseated(done, @licenses))
    and @tally.is_of(turned_away, lookups.quotas)
}

pub fn Trial.new(
  wanted: Demand,
  lookups: Lookups,
  licenses: [License],
  most_refusals: Size,
) -> Trial {
  claim result.replayed == 0
    and result.licenses == licenses
    and result.most_refusals == most_refusals
  claim if lookups.are_for(wanted, licenses) { result.is_true_to(wanted, lookups) }

  Trial {
    licenses: proof_only(licenses),
    most_refusals,
    pools: replay.empty_pools(licenses, wanted.from),
    holds: if lookups.keeps_holds { Holds(wanted.from) } else { none },
  }
}

pub fn Trial.is_over(self, wanted: Demand) -> Bool {
  @replayed == wanted.asks.size or not @is_permitted
}

// Replays the next ask.
pub fn Trial.step(edit self, wanted: Demand, lookups: Lookups) {
  proved require @is_true_to(wanted, lookups) and not @is_over(wanted)
  claim @is_true_to(wanted, lookups)
  claim @replayed == old @replayed + 1 and @licenses == old @licenses

  done = @replayed
  ask = wanted.asks[done]
  prove wanted.asks[..done + 1][..done] == wanted.asks[..done]
  @replayed += 1
  if replay.seat(edit @pools, edit @holds, ask, lookups.covering[done]) { return }
  asker = lookups.askers[done]
  last_try = @last_tries.get(asker)
  is_retry = last_try is some(last) and ask.attempt.first_try - last <= wanted.retry_interval
  @last_tries[asker] = max(last_try else ask.attempt.last_try, ask.attempt.last_try)
  if is_retry { return }

  spec earlier = refused(wanted.asks[..done], @licenses, wanted.retry_interval)
  prove refused(wanted.asks[..done + 1], @licenses, wanted.retry_interval)
    == earlier + [ask.attempt]
  @refusals += 1
  is_within_quotas = @tally.add(wanted, lookups.quotas, done, proof_only(earlier))
  @is_permitted = is_within_quotas and @refusals <= @most_refusals
}

// Runs the trial to its end, and so tells whether a full replay is permitted.
pub fn Trial.finish(edit self, wanted: Demand, lookups: Lookups) {
  proved require @is_true_to(wanted, lookups)
  spec turned_away = refused(wanted.asks, old @licenses, wanted.retry_interval)
  claim @is_permitted == permits(turned_away, wanted, lookups, @most_refusals)
  claim if @is_permitted { @refusals == turned_away.size }

  while not @is_over(wanted) {
    invariant @is_true_to(wanted, lookups) and @licenses == old @licenses

    @step(wanted, lookups)
  }

  // A trial that stops early is over the limit, and so is the full replay.
  proof plain_replay.refusals_only_grow(wanted.asks, @replayed, @licenses, wanted.retry_interval)
}

// It's still a true replay if the seat would have made no difference so far.
pub fn Trial.add_seat(edit self, index: Size) {
  proved require index < @licenses.size and replay.are_pools_of(@pools, @licenses)
  claim @replayed == old @replayed
  claim @licenses == resized(old @licenses, index, (old @licenses)[index].seats + 1)
  claim every wanted: Demand, lookups: Lookups {
    if (old self).is_true_to(wanted, lookups)
        and plain_replay.go_alike(wanted.asks[..@replayed], old @licenses, @licenses) {
      @is_true_to(wanted, lookups)
    }
  }

  @pools[index].seats.add_seat()
  @licenses = proof_only(resized(@licenses, index, @pools[index].seats.count))
}

// An ask's entry in `last_tries` tells whether it would be a retry of one of those refused.
spec fn finds_retries(
  last_tries: Map<Size, Moment>,
  askers: [Size],
  wanted: Demand,
  turned_away: [Attempt],
) -> Bool {
  askers.size == wanted.asks.size and every index, ask in wanted.asks {
    attempts.retries_any(turned_away, ask.attempt, wanted.retry_interval)
      == (last_tries.get(askers[index]) is some(last)
        and ask.attempt.first_try - last <= wanted.retry_interval)
  }
}
