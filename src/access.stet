// Who may see what. Routes read the logs only through this module.
import error
import server/http { SignedIn }
import ./events { Name, Period }
import ./history { History, Selection }
import ./state { State, admin_role }

type Scope = university | department(Text)

// A license server's key can post its log, but can't read anything.
fn scope_of(state: State, caller: SignedIn<Text>) -> Scope {
  if caller.role >= admin_role { return :university }
  match state.keys.get(caller.id)?.holder {
    some(:buyer(_)) => :university
    some(:department(department)) => :department(department.name)
    some(:server(_)) | none => fail error.forbidden(code: "not_allowed")
  }
}

// Returns the part of the history that the caller may see.
pub fn visible_history(
  state: State,
  caller: SignedIn<Text>,
  period: Period,
  programs: [Name],
) -> History {
  claim if succeeds and caller.role < admin_role {
    match state.keys.get(caller.id)?.holder {
      some(:department(own)) => result.sessions.all(session => session.department == own.name)
        and result.refusals.all(refusal => refusal.department == own.name)
      some(:buyer(_)) => true
      some(:server(_)) | none => false
    }
  }

  scope = scope_of(state, caller)
  var found = history.gather(state.logs, state.assumptions, Selection { period, programs })
  if scope is :department(own) {
    found.sessions.retain(session => session.department == own)
    found.refusals.retain(refusal => refusal.department == own)
  }

  found
}

// Seats are shared, so a replay is about every department's use.
pub fn permit_replay(state: State, caller: SignedIn<Text>) {
  if scope_of(state, caller) is not :university { fail error.forbidden(code: "not_allowed") }
}
