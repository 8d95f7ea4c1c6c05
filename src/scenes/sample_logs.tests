// The logs that the scenes post: some written by hand, and `Lines` for a test to generate.
import time
import /src/assumptions { UnreturnedRule }
import /src/samples { Department, Minute, Program, User }
import ./helpers { AskedLicense, admin, between, post_as, quoted, settings_of, year }

pub const short_log: List<Text> = [
  "09:00 checkout ann matlab physics",
  "09:05 refusal bo matlab biology",
  "10:00 return ann matlab",
  "11:00 restart",
]

// README.md's example. Bo's session has no return, so it ends at the restart.
pub const example_log: List<Text> = [
  "09:00 checkout ann matlab physics",
  "09:10 checkout bo stata biology",
  "09:20 refusal cy matlab physics",
  "09:22 refusal cy matlab physics",
  "10:00 return ann matlab",
  "11:00 restart",
]

// README.md's offers for that log.
pub fn quotes() -> List<AskedLicense> {
  [
    quoted(["matlab"], [(1, 100), (2, 180)]),
    quoted(["stata"], [(1, 60)]),
    quoted(["matlab", "stata"], [(1, 110), (3, 250)]),
  ]
}

pub fn quotes_with(index: Size, changed: AskedLicense) -> List<AskedLicense> {
  var licenses = quotes()
  licenses[index] = changed
  licenses
}

// Matlab has two seats. Cy is refused twice and then gets in, and Di never gets into Maple.
pub const busy_morning: List<Text> = [
  "09:00 checkout ann matlab physics",
  "09:10 checkout bo matlab biology",
  "09:20 refusal cy matlab physics",
  "09:25 refusal cy matlab physics",
  "09:28 return bo matlab",
  "09:30 checkout cy matlab physics",
  "09:40 checkout ann stata physics",
  "09:50 return ann stata",
  "09:55 refusal di maple biology",
  "10:00 return ann matlab",
  "10:30 restart",
]

// Matlab's returned sessions take 10, 30 and 120 minutes. Ed's and Di's returns were lost.
pub const lost_returns: List<Text> = [
  "08:00 checkout ann matlab physics",
  "08:10 return ann matlab",
  "09:00 checkout bo matlab physics",
  "09:00 checkout ed stata physics",
  "09:30 return bo matlab",
  "10:00 checkout di matlab physics",
  "12:00 checkout cy matlab physics",
  "14:00 return cy matlab",
]

pub fn moment(text: Str) -> Moment { time.parse(text) else panic("not a time") }

pub fn session_lines(
  user: Str,
  start: Moment,
  length: Duration,
  program: Str = "matlab",
) -> List<Text> {
  ["{start} checkout {user} {program} physics", "{start + length} return {user} {program}"]
}

// Ten sessions, 20 minutes apart.
pub fn monitor_log(length: Duration) -> List<Text> {
  List
    .filled_by(10, probe => moment("2026-03-02T01:00:00Z") + 20m * probe)
    .flat_map(start => session_lines("monitor", start, length))
}

// Ann has 1,000 sessions of Matlab, and Bo has 10 of Stata.
pub fn rare_stata() -> List<Text> {
  starts = List.filled_by(1_000, index => moment(year.from) + 2h * index)
  starts.flat_map(start => session_lines("ann", start, 1h))
    + starts[..10].flat_map(start => session_lines("bo", start, 1h, "stata"))
}

pub type Kind = checkout | checkin | refusal | restart

pub data Line {
  at: Minute,
  kind: Kind,
  user: User,
  program: Program,
  department: Department,
  is_north: Bool,
}

pub type Lines = List<Line> where it.size <= 30

// Lines fall before, in and after this period.
pub const middle = between("09:10", "09:35")

fn Line.text(self) -> Text {
  "09:{@at.zero_pad(2)} " + match @kind {
    :restart => "restart"
    :checkin => "return {@user.name} {@program.name}"
    :checkout | :refusal => "{@kind.name} {@user.name} {@program.name} {@department.name}"
  }
}

// Posts the lines as they come, which isn't the order of time, with settings that suit 40 minutes.
pub fn post_lines(lines: [Line], rule: UnreturnedRule) {
  short = settings_of(rule.name, retry: 180, unreturned: 900)
  expect admin().put("/settings", short).status() == 200
  for (name, is_north) in [("north", true), ("south", false)] {
    own = lines.filter(line => line.is_north == is_north).map(line => line.text())
    post_as(name, own)
  }
}
