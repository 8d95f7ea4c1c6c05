// Small values that the modules' tests share. With so few, generated ones often meet and tie.
import ./attempts { Attempt }
import ./demand { Demand }
import ./events { Name, Period }
import ./history { Assumptions, History }
import ./sessions { Session }

pub type Minute = Int where 0 <= it <= 40
pub type User = ann | bo | cy | di
pub type Program = matlab | stata

pub fn minute(number: Int) -> Moment { Moment.epoch() + 1m * number }

pub fn minute_of(at: Moment) -> Int { (at - Moment.epoch()) / 1m }

pub fn session(user: Name, start: Int, end: Int, program: Name = "matlab") -> Session {
  Session {
    server: "north",
    user,
    department: "physics",
    program,
    start: minute(start),
    end: minute(end),
    is_estimated: false,
  }
}

pub fn refusal(at: Int, user: Name = "ann", program: Name = "matlab") -> Attempt {
  Attempt {
    user,
    department: "physics",
    program,
    first_try: minute(at),
    last_try: minute(at),
    tries: 1,
  }
}

pub fn demand_of(ran: [Session], refusals: [Attempt]) -> Demand {
  found = History {
    assumed: Assumptions { retry_interval: 5m, unreturned_length: 1h },
    sessions: ran,
    refusals,
  }

  demand.of(found, Period { from: minute(0), to: minute(600) })
}
