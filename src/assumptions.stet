// IT's settings, which say how to read the logs.
import ./medians { median_lengths }
import ./sessions { Lengths, Session }

pub type Length = Duration where it >= 0s

// Whether a session with no return is given `unreturned_length`, or its program's median.
pub type UnreturnedRule = fixed | median

// What the logs can't say.
pub data Assumptions {
  retry_interval: Length = 10m,
  unreturned_length: Length = 8h,
  unreturned_rule: UnreturnedRule = :fixed,
}

pub fn Assumptions.fixed_lengths(self) -> Lengths {
  Lengths { by_program: Map(), otherwise: @unreturned_length }
}

// Each program's median among these sessions, or the set length if it has none.
pub fn Assumptions.usual_lengths(self, ran: [Session]) -> Lengths {
  Lengths { by_program: median_lengths(ran), otherwise: @unreturned_length }
}
