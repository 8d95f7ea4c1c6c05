// Small values that the modules' tests share. With so few, generated ones often meet and tie.
import ./assumptions { Assumptions }
import ./attempts { Attempt }
import ./demand { Demand }
import ./events { Name, Period }
import ./history { History }
import ./licenses { License }
import ./limits { Percent }
import ./mixes { Candidate, Offer }
import ./replay
import ./sessions { Session }

pub type Minute = Int where 0 <= it <= 40
pub type Few = Int where 0 <= it <= 3
pub type User = ann | bo | cy | di
pub type Program = matlab | stata
pub type Department = physics | biology

pub fn minute(number: Int) -> Moment { Moment.epoch() + 1m * number }

pub fn minute_of(at: Moment) -> Int { (at - Moment.epoch()) / 1m }

pub fn session(
  user: Name,
  start: Int,
  end: Int,
  program: Name = "matlab",
  department: Name = "physics",
) -> Session {
  Session {
    server: "north",
    user,
    department,
    program,
    start: minute(start),
    end: minute(end),
    is_estimated: false,
  }
}

pub fn refusal(at: Int, user: Name = "ann", program: Name = "matlab") -> Attempt {
  Attempt {
    user,
    department: "physics",
    program,
    first_try: minute(at),
    last_try: minute(at),
    tries: 1,
  }
}

pub fn demand_of(ran: [Session], refusals: [Attempt]) -> Demand {
  found = History {
    assumed: Assumptions { retry_interval: 5m, unreturned_length: 1h },
    sessions: ran,
    refusals,
  }

  demand.of(found, Period { from: minute(0), to: minute(600) })
}

pub data Visit {
  start: Minute,
  length: Minute,
  user: User,
  program: Program,
  department: Department,
}

// In the order of their starts.
pub fn sessions_of(visits: [Visit]) -> List<Session> {
  visits.sorted_by(it => it.start).map(it => {
    session(it.user.name, it.start, it.start + it.length, it.program.name, it.department.name)
  })
}

pub fn demand_of_visits(visits: [Visit]) -> Demand { demand_of(sessions_of(visits), []) }

pub data SmallLicense { programs: List<Program>, seats: Few }

pub fn SmallLicense.license(self) -> License {
  License { programs: @programs.map(it => it.name), seats: @seats }
}

// A plain model of the department limit. A replay with no licenses turns every attempt away.
pub fn is_fair(refused: [Attempt], wanted: Demand, share: Percent) -> Bool {
  attempted = replay.run(wanted, []).turned_away
  Department.all.all(department => {
    refused.count(it => it.department == department.name) * 10_000
      <= attempted.count(it => it.department == department.name) * share.units
  })
}

pub fn owned(programs: List<Name>, seats: Size) -> Candidate {
  Candidate { programs, supply: :owned(seats) }
}

// Each offer is a count and its price.
pub fn offered(programs: List<Name>, offers: [(Int, Int)]) -> Candidate {
  Candidate { programs, supply: :offered(offers.map(((seats, price)) => Offer { seats, price })) }
}
