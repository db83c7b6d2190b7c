// Proves that someone who isn't in a performer's crew can't open that performer's library or limit,
// and learns nothing from being refused. Nothing calls this code.
part of state

// This doesn't call `Viewer.may`, or a mistake there would change the rule along with the code.
fn State.is_in_crew(self, person_id: Str, performer_id: Str) -> Bool {
  roles = @roles.get(person_id) else return false
  roles.has(:producer)
    or roles.has(:engineer)
    or (roles.has(:performer) and person_id == performer_id)
}

type Outcome<T> = shown(T) | refused(error.Error)

fn State.try_library(self, caller: http.SignedIn<Text>, id: Str) -> Outcome<(Text, Text, Needs)> {
  library = @library(@viewer(caller), id) catch refusal { return :refused(refusal) }
  :shown((library.name, library.performer_id, library.needs))
}

fn State.try_limit(
  self,
  caller: http.SignedIn<Text>,
  id: Str,
) -> Outcome<(DailyLimit, List<Mood>)> {
  limit = @limit(@viewer(caller), id) catch refusal { return :refused(refusal) }
  unmatched = @unmatched_moods(@viewer(caller), id) catch refusal { return :refused(refusal) }
  :shown((limit, unmatched))
}

// Whatever library an outsider asks for, it's just as if the hidden one didn't exist.
pub fn hides_library(
  edit state: State,
  caller: http.SignedIn<Text>,
  asked_id: Str,
  hidden_id: Str,
) -> ProofOnly<Bool> fails nothing {
  claim result

  hidden = state.libraries.get(hidden_id) else return proof_only(true)
  if state.is_in_crew(caller.id, hidden.performer_id) { return proof_only(true) }

  before = state.try_library(caller, asked_id)
  state.libraries.remove(hidden_id)
  after = state.try_library(caller, asked_id)
  proof_only(identical(before, after))
}

// Whatever limit an outsider asks for, it makes no difference what the performer has set theirs to.
pub fn hides_limit(
  edit state: State,
  caller: http.SignedIn<Text>,
  asked_id: Str,
  performer_id: Str,
  other_limit: DailyLimit,
) -> ProofOnly<Bool> fails nothing {
  claim result

  if state.is_in_crew(caller.id, performer_id) { return proof_only(true) }

  before = state.try_limit(caller, asked_id)
  state.limits.put(performer_id, other_limit)
  after = state.try_limit(caller, asked_id)
  proof_only(identical(before, after))
}
