import ./limits { Limits }
import ./lookups { few_licenses }
import ./samples { SmallLicense, Visit, demand_of, session }

// These change no replay, but make a trial keep holds.
fn with_empty_licenses(licenses: [License]) -> List<License> {
  licenses + List.filled(few_licenses + 1, License { programs: ["matlab", "stata"], seats: 0 })
}

fn expect_same_as_replay(wanted: Demand, licenses: [License]) {
  lookups = Lookups(wanted, licenses, Limits { goal: :max_refusals(1 << 40) }, bought: [])
  var trial = Trial(wanted, lookups, licenses, most_refusals: 1 << 40)
  trial.finish(wanted, lookups)
  full = replay.run(wanted, licenses)
  expect trial.refusals == full.turned_away.size
  expect trial.pools.map(it => it.peak) == full.pools.map(it => it.peak)
}

test "with holds, someone with seats of two licenses for a program uses the earlier license's" {
  // Ann takes the second license's seat first. If she kept it, both Bo and Cy would be refused.
  ran = [
    session("ann", 0, 10, "stata"),
    session("ann", 1, 10, "sas"),
    session("ann", 2, 30),
    session("bo", 20, 21, "stata"),
    session("cy", 22, 23, "stata"),
  ]
  licenses = [
    License { programs: ["matlab", "sas"], seats: 1 },
    License { programs: ["matlab", "stata"], seats: 1 },
  ]
  expect_same_as_replay(demand_of(ran, []), with_empty_licenses(licenses))
}

test "a trial agrees with a full replay, with holds or without" (
  visits: List<Visit>,
  bought: List<SmallLicense>,
) {
  wanted = samples.demand_of_visits(visits)
  licenses = bought.map(it => it.license())
  expect_same_as_replay(wanted, licenses)
  expect_same_as_replay(wanted, with_empty_licenses(licenses))
}
