// Who may see what. Routes read the logs only through this module.
import error
import server/http { SignedIn }
import ./events { Name, Period }
import ./history { History }
import ./selection { Selection }
import ./state { State, admin_role }

type Scope = university | department(Text)

// A license server's key can post its log, but can't read anything.
fn scope_of(state: State, caller: SignedIn<Text>) -> Scope {
  if caller.role >= admin_role { return :university }
  match state.keys.get(caller.id)?.holder {
    some(:buyer(_)) => :university
    some(:department(department)) => :department(department.name)
    some(:server(_)) | none => fail error.forbidden(code: "not_allowed")
  }
}

// Returns the part of the history that the caller may see.
pub fn visible_history(
  state: State,
  caller: SignedIn<Text>,
  period: Period,
  programs: [Name],
) -> History {
  // Just those who may read are answered, and nothing that they may see is left out.
  spec limited_to = department_of(state, caller)
  claim succeeds == may_read(state, caller)
  claim if succeeds {
    result.assumed == state.assumptions and result.is_selected_from(state.logs, Selection {
      period,
      programs,
      department: limited_to,
    })
  }

  // That implies this, which is rule 5 of NOTES.md in its plain form.
  claim if succeeds and limited_to is some(own) {
    result.sessions.all(it => it.department == own)
      and result.refusals.all(it => it.department == own)
  }

  department: Text? = match scope_of(state, caller) {
    :university => none
    :department(name) => name
  }

  wanted = Selection { period, programs, department }
  found = history.gather(state.logs, state.assumptions, wanted)
  proof history.nothing_else_is_selected(found, state.logs, wanted)
  found
}

pub spec fn may_read(state: State, caller: SignedIn<Text>) -> Bool {
  sees_everything(state, caller) or department_of(state, caller) is not none
}

pub spec fn sees_everything(state: State, caller: SignedIn<Text>) -> Bool {
  caller.role >= admin_role or state.keys.get(caller.id)?.holder is some(:buyer(_))
}

pub spec fn department_of(state: State, caller: SignedIn<Text>) -> Text? {
  if caller.role < admin_role and state.keys.get(caller.id)?.holder is some(:department(own)) {
    own.name
  } else {
    none
  }
}

// Seats are shared, so a replay is about every department's use.
pub fn permit_replay(state: State, caller: SignedIn<Text>) {
  claim succeeds == sees_everything(state, caller)

  if scope_of(state, caller) is not :university { fail error.forbidden(code: "not_allowed") }
}
