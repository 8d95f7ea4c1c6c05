// Buyers and IT ask what would have happened with other licenses.
import error
import json { Json }
import server/http { Request, SignedIn }
import server/verbs { Verbs }
import ./access
import ./attempts { Attempt }
import ./demand { Demand }
import ./events { Name, Period }
import ./replay { License }
import ./sizing { Limit, Percent }
import ./state { State, database }

pub fn add_routes(edit router: http.Router<Text>) {
  router.read("POST /replay", run_replay)
  router.read("POST /sizing", find_size)
}

const max_licenses = 200

type Programs = List<Name> where 1 <= it.size <= 1_000
type SeatCount = Int where 0 <= it <= 1_000_000_000

data GivenLicense { programs: Programs, seats: SeatCount }
type GivenLicenses = List<GivenLicense> where 1 <= it.size <= max_licenses

data ReplayRequest is Json { from: Moment, to: Moment, licenses: GivenLicenses }

fn run_replay(caller: SignedIn<Text>, request: Request, asked: ReplayRequest) -> ReplayReply {
  period = Period(asked.from, asked.to)
  licenses = asked.licenses.map(it => License { programs: it.programs, seats: it.seats })
  database.read(request, state => report(demand_for(state, caller, period, licenses), licenses))
}

data OpenLicense { programs: Programs, seats: SeatCount? }
type OpenLicenses = List<OpenLicense> where 1 <= it.size <= max_licenses

data SizingRequest is Json {
  from: Moment,
  to: Moment,
  licenses: OpenLicenses,
  max_refusals: Size?,
  max_refusal_percent: Percent?,
}

fn SizingRequest.limit(self) -> Limit {
  match (@max_refusals, @max_refusal_percent) {
    (some(count), none) => :refusals(count)
    (none, some(share)) => :percent(share)
    else => fail error.bad_request(
      "Give either `max_refusals` or `max_refusal_percent`.",
      code: "invalid",
    )
  }
}

fn SizingRequest.index_to_size(self) -> Size {
  open =
    List.filled_by(@licenses.size, index => index).filter(index => @licenses[index].seats is none)
  [only] =
    open else fail error.bad_request("Leave `seats` out of exactly one license.", code: "invalid")
  only
}

data SizingReply is Json { seats: Int, allowed_refusals: Int, replay: ReplayReply }

fn find_size(caller: SignedIn<Text>, request: Request, asked: SizingRequest) -> SizingReply {
  (period, limit, index) = (Period(asked.from, asked.to), asked.limit(), asked.index_to_size())
  licenses = asked.licenses.map(it => License { programs: it.programs, seats: it.seats else 0 })
  database.read(request, state => {
    wanted = demand_for(state, caller, period, licenses)
    allowed_refusals = limit.allowed(wanted.attempt_count())
    seats = sizing.fewest_seats(wanted, licenses, index, allowed_refusals) else fail error.new(
      422,
      "No count of that license meets the limit.",
      code: "unreachable_limit",
    )
    SizingReply {
      seats,
      allowed_refusals,
      replay: report(wanted, sizing.with_seats(licenses, index, seats)),
    }
  })
}

// Programs that none of the licenses covers are left out.
fn demand_for(state: State, caller: SignedIn<Text>, period: Period, licenses: [License]) -> Demand {
  access.permit_replay(state, caller)
  programs = licenses.flat_map(license => license.programs)
  demand.of(access.visible_history(state, caller, period, programs), period)
}

data LicenseReply { programs: List<Name>, seats: Int, peak_in_use: Int }

data ReplayReply is Json {
  attempts: Int,
  refusals: Int,
  licenses: List<LicenseReply>,
  refusals_by_department: Map<Text, Int>,
  turned_away: List<Attempt>,
}

fn report(wanted: Demand, licenses: [License]) -> ReplayReply {
  outcome = replay.run(wanted, licenses)
  var refusals_by_department = Map<Text, Int>()
  for attempt in outcome.turned_away { refusals_by_department.increment(attempt.department) }
  ReplayReply {
    attempts: wanted.attempt_count(),
    refusals: outcome.turned_away.size,
    licenses: List.filled_by(licenses.size, index => {
      License { programs, seats } = licenses[index]
      LicenseReply { programs, seats, peak_in_use: outcome.pools[index].peak }
    }),
    refusals_by_department,
    turned_away: outcome.turned_away,
  }
}
