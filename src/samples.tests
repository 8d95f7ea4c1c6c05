// Small values that the modules' tests share. With so few, generated ones often meet and tie.
import ./sessions { Session }

pub type Minute = Int where 0 <= it <= 40
pub type User = ann | bo | cy | di
pub type Program = matlab | stata

pub fn minute(number: Int) -> Moment { Moment.epoch() + 1m * number }

pub fn minute_of(at: Moment) -> Int { (at - Moment.epoch()) / 1m }

pub fn session(user: Str, start: Int, end: Int, program: Str = "matlab") -> Session {
  Session {
    server: "north",
    user,
    department: "physics",
    program,
    start: minute(start),
    end: minute(end),
    is_estimated: false,
  }
}
