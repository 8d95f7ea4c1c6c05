// Buyers and IT ask what would have happened with other licenses.
part plan_route

import error
import json { Json }
import server/http { Request, Response, SignedIn }
import server/verbs { Verbs }
import ./access
import ./attempts { Attempt }
import ./demand { Demand }
import ./events { Name, Period }
import ./history
import ./licenses { License, with_seats }
import ./limits { Goal, Limits, Percent }
import ./long_reads
import ./mixes { Candidate, Offer, Price, Supply }
import ./plain_replay
import ./planning
import ./replay
import ./selection { Selection }
import ./sizing
import ./state { State }

pub fn add_routes(edit router: http.Router<Text>) {
  router.with(http.Options { max_body: 16 << 20 }, group => {
    group.read("POST /replay", run_replay)
    group.read("POST /sizing", find_size)
    group.read("POST /plan", find_plan)
  })
}

const max_licenses = 200

type Programs = List<Name> where 1 <= it.size <= 1_000
type SeatCount = Int where 0 <= it <= 1_000_000_000

data GivenLicense { programs: Programs, seats: SeatCount }
type GivenLicenses = List<GivenLicense> where 1 <= it.size <= max_licenses

data ReplayRequest is Json { from: Moment, to: Moment, licenses: GivenLicenses }

fn run_replay(caller: SignedIn<Text>, request: Request, asked: ReplayRequest) -> Response {
  period = Period(asked.from, asked.to)
  licenses = asked.licenses.map(it => License { programs: it.programs, seats: it.seats })
  long_reads.run(request, :reports, state => {
    http.json_of(200, report(demand_for(state, caller, period, licenses), licenses))
  })
}

data OpenLicense { programs: Programs, seats: SeatCount? }
type OpenLicenses = List<OpenLicense> where 1 <= it.size <= max_licenses

data SizingRequest is Json {
  from: Moment,
  to: Moment,
  licenses: OpenLicenses,
  max_refusals: Size?,
  max_refusal_percent: Percent?,
  max_department_refusal_percent: Percent?,
}

fn SizingRequest.limits(self) -> Limits {
  goal: Goal = match (@max_refusals, @max_refusal_percent) {
    (some(count), none) => :max_refusals(count)
    (none, some(share)) => :max_percent(share)
    else => fail error.bad_request(
      "Give either `max_refusals` or `max_refusal_percent`.",
      code: "invalid",
    )
  }

  Limits { goal, department_share: @max_department_refusal_percent }
}

fn SizingRequest.index_to_size(self) -> Size {
  open =
    List.filled_by(@licenses.size, index => index).filter(index => @licenses[index].seats is none)
  [only] =
    open else fail error.bad_request("Leave `seats` out of exactly one license.", code: "invalid")
  only
}

data SizingReply is Json { seats: Size, allowed_refusals: Size?, replay: ReplayReply }

fn find_size(caller: SignedIn<Text>, request: Request, asked: SizingRequest) -> Response {
  (period, limits, index) = (Period(asked.from, asked.to), asked.limits(), asked.index_to_size())
  licenses = asked.licenses.map(it => License { programs: it.programs, seats: it.seats else 0 })
  long_reads.run(request, :sizings, state => {
    wanted = demand_for(state, caller, period, licenses)
    sized = sizing_report(wanted, licenses, index, limits) else fail error.new(
      422,
      "No count of that license meets the limit.",
      code: "unreachable_limit",
    )
    http.json_of(200, sized)
  })
}

fn sizing_report(wanted: Demand, licenses: [License], index: Size, limits: Limits) -> SizingReply? {
  require index < licenses.size
  proved require limits.goal is not :budget(_)
  spec bought = licenses[index].programs

  // A buyer is never given a count for a license that nobody used, and that's the only failure.
  claim succeeds == bought.any(it => wanted.has_use_of(it))

  // The replay that the buyer is shown is of the count that they're given, and meets their limits.
  claim if succeeds and result is some(reply) {
    reply.replay.licenses[index].seats == reply.seats
      and identical(reply.replay, report(wanted, with_seats(licenses, index, reply.seats)))
      and limits.are_met(wanted, bought, 0, reply.replay.turned_away)
  }

  claim if succeeds and result is some(reply) {
    reply.allowed_refusals == limits.goal.allowed(reply.replay.attempts)
      and reply.allowed_refusals is some(most)
      and reply.replay.refusals <= most
  }

  // A replay of any smaller count is over a limit. If they're given none, every count's is.
  claim every count: Size {
    if succeeds
        and count < (result?.seats else count + 1)
        and report(wanted, with_seats(licenses, index, count)) returns other {
      not limits.are_met(wanted, bought, 0, other.turned_away)
    }
  }

  if not wanted.has_use_of_any(licenses[index].programs) {
    fail error.new(
      422,
      "None of that license's programs was used in the period. Names are compared exactly.",
      code: "no_use",
    )
  }

  seats = try sizing.fewest_seats(wanted, licenses, index, limits)
  shown = report(wanted, with_seats(licenses, index, seats))
  SizingReply { seats, allowed_refusals: limits.goal.allowed(shown.attempts), replay: shown }
}

// Programs that none of the licenses covers are left out.
fn demand_for(state: State, caller: SignedIn<Text>, period: Period, licenses: [License]) -> Demand {
  claim succeeds == access.sees_everything(state, caller)
  claim if succeeds {
    result == demand.of(
      access.visible_history(state, caller, period, covered_programs(licenses)),
      period,
    )
  }

  // A listed program has an ask just if the logs show use of it in the period.
  claim every name: Name {
    if succeeds and licenses.any(it => it.programs.has(name)) {
      result.has_use_of(name) == history.was_used(state.logs, state.assumptions, period, name)
    }
  }

  access.permit_replay(state, caller)
  programs = covered_programs(licenses)
  found = access.visible_history(state, caller, period, programs)
  prove every name in programs {
    found.has_use_of(name) == history.was_used(state.logs, state.assumptions, period, name)
  } by {
    history.selection_shows_use(
      found,
      state.logs,
      Selection { period, programs, department: none },
      name,
    )
  }

  demand.of(found, period)
}

fn covered_programs(licenses: [License]) -> List<Name> {
  claim every name: Name {
    result.has(name) == licenses.any(it => it.programs.has(name))
  }

  licenses.flat_map(license => license.programs)
}

data LicenseReply { programs: List<Name>, seats: Int, peak_in_use: Int }

data ReplayReply is Json {
  attempts: Int,
  refusals: Int,
  unused_programs: List<Name>,
  licenses: List<LicenseReply>,
  attempts_by_department: Map<Text, Int>,
  refusals_by_department: Map<Text, Int>,
  turned_away: List<Attempt>,
}

fn report(wanted: Demand, licenses: [License]) -> ReplayReply {
  claim result.turned_away == replay.run(wanted, licenses).turned_away
  claim result.refusals == result.turned_away.size and result.attempts == wanted.attempt_count()
  claim every name: Text {
    (result.refusals_by_department.get(name) else 0)
        == attempts.count_in(result.turned_away, :department(name))
      and (result.attempts_by_department.get(name) else 0)
        == wanted.attempt_count_in(:department(name))
  }

  // The searches judge a plain replay, and this carries their verdicts over to the reply.
  spec refused = plain_replay.refused(wanted.asks, licenses, wanted.retry_interval)
  claim result.turned_away.size == refused.size and every part: attempts.Part {
    attempts.count_in(result.turned_away, part) == attempts.count_in(refused, part)
  }

  claim result.licenses.size == licenses.size and every index, shown in result.licenses {
    shown.programs == licenses[index].programs
      and shown.seats == licenses[index].seats
      and shown.peak_in_use == replay.run(wanted, licenses).pools[index].peak
      and shown.peak_in_use <= shown.seats
  }

  claim every name: Name {
    result.unused_programs.has(name)
      == (licenses.any(it => it.programs.has(name)) and not wanted.has_use_of(name))
  }

  claim demand.are_in_first_order(result.unused_programs, licenses.flat_map(it => it.programs))

  outcome = replay.run(wanted, licenses)
  all_attempts = wanted.all_attempts()
  ReplayReply {
    attempts: all_attempts.size,
    refusals: outcome.turned_away.size,
    unused_programs: wanted.unused_among(covered_programs(licenses)),
    licenses: List.filled_by(licenses.size, index => {
      License { programs, seats } = licenses[index]
      LicenseReply { programs, seats, peak_in_use: outcome.pools[index].peak }
    }),
    attempts_by_department: attempts.count_by_department(all_attempts),
    refusals_by_department: attempts.count_by_department(outcome.turned_away),
    turned_away: outcome.turned_away,
  }
}
