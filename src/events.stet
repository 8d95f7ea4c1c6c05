// What a license server's log says.
import error
import json { Json }

// The name of a person, a department, a program or a license server. Names are compared exactly.
pub type Name = Text where 1 <= it.size <= 200

pub type Event = checkout(SeatRequest) | checkin(SeatReturn) | refusal(SeatRequest) | restart

pub Event is Json {
  tag = :member("type")
  checkin as "return"
}

// `handle` tells one person's checkouts of a program apart, if the server's log has such a thing.
pub data SeatRequest { user: Name, department: Name, program: Name, handle: Name? = none }
pub data SeatReturn { user: Name, program: Name, handle: Name? = none }
pub SeatRequest is Json
pub SeatReturn is Json

// `line` is the entry's place in its log. It orders the entries that have the same time.
pub data Entry { at: Moment, line: Int, event: Event }

pub spec fn Entry.is_before(self, other: Entry) -> Bool {
  @at < other.at or @at == other.at and @line < other.line
}

pub spec fn are_in_order(log: [Entry]) -> Bool {
  every later in 0..log.size {
    every earlier in 0..later { log[earlier].is_before(log[later]) }
  }
}

// From `from` up to, but not including, `to`.
pub data Period { from: Moment, to: Moment } where from < to

// Checks a period that a caller asked for.
pub fn Period.new(from: Moment, to: Moment) -> Period {
  claim if from < to { succeeds and result.from == from and result.to == to } else { fails }

  error.check(from < to, "`from` must be before `to`.", code: "invalid")
  Period { from, to }
}

pub fn Period.has(self, at: Moment) -> Bool { @from <= at < @to }
