// Buyers and IT ask what would have happened with other licenses.
import json { Json }
import server/http { Request, SignedIn }
import server/verbs { Verbs }
import ./access
import ./attempts { Attempt }
import ./demand { Demand }
import ./events { Name, Period }
import ./replay { License }
import ./state { State, database }

pub fn add_routes(edit router: http.Router<Text>) { router.read("POST /replay", run_replay) }

type Programs = List<Name> where 1 <= it.size <= 1_000
type SeatCount = Int where 0 <= it <= 1_000_000_000

data GivenLicense { programs: Programs, seats: SeatCount }
type GivenLicenses = List<GivenLicense> where 1 <= it.size <= 200

data ReplayRequest is Json { from: Moment, to: Moment, licenses: GivenLicenses }

fn run_replay(caller: SignedIn<Text>, request: Request, asked: ReplayRequest) -> ReplayReply {
  period = Period(asked.from, asked.to)
  licenses = asked.licenses.map(it => License { programs: it.programs, seats: it.seats })
  database.read(request, state => report(demand_for(state, caller, period, licenses), licenses))
}

// Programs that none of the licenses covers are left out.
fn demand_for(state: State, caller: SignedIn<Text>, period: Period, licenses: [License]) -> Demand {
  access.permit_replay(state, caller)
  programs = licenses.flat_map(license => license.programs)
  demand.of(access.visible_history(state, caller, period, programs), period)
}

data LicenseReply { programs: List<Name>, seats: Int, peak_in_use: Int }

data ReplayReply is Json {
  attempts: Int,
  refusals: Int,
  licenses: List<LicenseReply>,
  refusals_by_department: Map<Text, Int>,
  turned_away: List<Attempt>,
}

fn report(wanted: Demand, licenses: [License]) -> ReplayReply {
  outcome = replay.run(wanted, licenses)
  var refusals_by_department = Map<Text, Int>()
  for attempt in outcome.turned_away { refusals_by_department.increment(attempt.department) }
  ReplayReply {
    attempts: wanted.attempt_count(),
    refusals: outcome.turned_away.size,
    licenses: List.filled_by(licenses.size, index => {
      License { programs, seats } = licenses[index]
      LicenseReply { programs, seats, peak_in_use: outcome.peaks[index] }
    }),
    refusals_by_department,
    turned_away: outcome.turned_away,
  }
}
