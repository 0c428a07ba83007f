// Who may see and do what. The office's own routes take a `Staff`, and the rest ask here.
import error
import ./state { office_role, Pitch, Promoter, State }

// Who is asking: a request's caller, or inside a change, the user that it's made for.
pub type Viewer { id: Text, role: Int }

pub fn Viewer.new(id: Str, role: Int) -> Viewer { Viewer { id, role } }

pub fn Viewer.is_office(self) -> Bool { @role >= office_role }

fn Viewer.may_see(self, promoter_id: Str) -> Bool { @is_office() or @id == promoter_id }

// The same rule for claims, kept apart so that a slip in the code can't change them too.
pub spec fn Viewer.is_entitled(self, promoter_id: Str) -> Bool { @role >= 1 or @id == promoter_id }

// Another promoter's pitch gets 404, as if it didn't exist.
pub fn Viewer.pitch(self, state: State, id: Str) -> Pitch {
  claim if state.pitches.row(id) is some(row) and @is_entitled(row.promoter_id) {
    succeeds and result == row
  } else {
    fails error.Error(refusal) and identical(refusal, error.not_found())
  }

  pitch = error.found(state.pitches.get(id))
  if not @may_see(pitch.promoter_id) { fail error.not_found() }
  pitch
}

// So does another promoter.
pub fn Viewer.check_promoter(self, state: State, id: Str) {
  claim if state.promoters.row(id) is not none and @is_entitled(id) {
    succeeds
  } else {
    fails error.Error(refusal) and identical(refusal, error.not_found())
  }

  if not @may_see(id) or not state.promoters.has(id) { fail error.not_found() }
}

pub fn Viewer.as_promoter(self, state: State) -> Promoter {
  state.promoters.get(@id)
    else fail error.forbidden("Only a promoter can do that.", code: "not_a_promoter")
}
