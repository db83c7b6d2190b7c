// Who may see and do what. Handlers don't test the caller themselves.
part of state

// The library's own role for the studio's admin, who hands out the roles below.
pub const admin_role = 1

pub type Role = producer | engineer | performer

// Who is asking. Only this module can make one.
pub check Viewer { pub readonly id: Text, roles: List<Role>, is_admin: Bool }

pub fn State.viewer(self, caller: http.SignedIn<Text>) -> Viewer {
  Viewer { id: caller.id, roles: @roles_of(caller.id), is_admin: caller.role >= admin_role }
}

// Who a change is for. Use this inside a change, so that a proof of the rules knows it too.
pub fn State.writer(self, tx: Tx) -> Viewer {
  Viewer { id: tx.user_id, roles: @roles_of(tx.user_id), is_admin: tx.role >= admin_role }
}

// Someone who has just joined has no role, and so can see nothing of the studio's.
pub fn State.roles_of(self, person_id: Str) -> List<Role> {
  // The rules and the routes both call this, so the rules wouldn't notice a mistake in it.
  claim every role: Role {
    result.has(role) == (@roles.row(person_id) is some(given) and given.has(role))
  }

  @roles.get(person_id) else []
}

pub fn State.set_roles(edit self, person_id: Str, take roles: List<Role>) {
  @roles.put(person_id, roles)
}

pub type Action =
  | give_roles
  | list_people
  | plan
  | review
  | pin
  | see_work_of(Text)
  | set_limit_of(Text)
  | record(Text)

fn Viewer.may(self, action: Action) -> Bool {
  match action {
    :give_roles => @is_admin
    :list_people => @is_admin or @roles.has(:producer)
    :plan => @roles.has(:producer)
    :review | :pin => @roles.has(:engineer)
    :see_work_of(performer_id) =>
      @roles.has(:producer) or @roles.has(:engineer) or @is_performer(performer_id)
    :record(performer_id) => @roles.has(:engineer) or @is_performer(performer_id)
    :set_limit_of(performer_id) => @is_performer(performer_id)
  }
}

fn Viewer.is_performer(self, id: Str) -> Bool { @id == id and @roles.has(:performer) }

pub fn Viewer.permit(self, action: Action) {
  if not @may(action) {
    fail error.forbidden("your roles don't allow that", code: "not_allowed")
  }
}

// Whether they'd be allowed to, if they asked now.
pub fn State.can_set_limit(self, performer_id: Str) -> Bool {
  claim result == (@roles.row(performer_id) is some(given) and given.has(:performer))

  performer = Viewer { id: performer_id, roles: @roles_of(performer_id), is_admin: false }
  performer.may(:set_limit_of(performer_id))
}

// ## Libraries

// A library that the viewer may see. Everything inside a library is reached through one of these.
pub check OpenLibrary {
  pub readonly id: Text,
  pub readonly name: Text,
  pub readonly performer_id: Text,
  pub readonly needs: Needs,
}

// Another performer's library gets 404, as if it didn't exist.
pub fn State.library(self, viewer: Viewer, id: Str) -> OpenLibrary {
  // The claims on the prompt and the index start from what this returns.
  claim if succeeds {
    @libraries.row(id) is some(stored)
      and result.id == id
      and result.performer_id == stored.performer_id
      and result.needs == stored.needs
  }

  Library { name, performer_id, needs } = @libraries.get(id) else fail error.not_found()
  if not viewer.may(:see_work_of(performer_id)) { fail error.not_found() }
  OpenLibrary { id, name, performer_id, needs }
}

// A route that takes a large body calls this before it reads that, so that someone who has merely
// joined can't keep the server busy. Roles can change meanwhile, so its write has to check again.
pub fn permit_ahead(caller: http.SignedIn<Text>, library_id: Str, action: Action) {
  state = database.state()
  viewer = state.viewer(caller)
  _ = state.library(viewer, library_id)
  viewer.permit(action)
}

pub fn State.library_ids(self, viewer: Viewer, cursor: Str, limit: Int) -> store.Page<Text> {
  @libraries.all().page(cursor, limit, (id, library) => {
    if viewer.may(:see_work_of(library.performer_id)) { id } else { none }
  })
}

// ## Who may change each table
// These hold even for a route that forgets to call `permit`.

fn keep_access_rules(before: State, after: State, edit tx: Tx) {
  // A new table won't compile until it's listed here.
  State { roles, libraries, lines, limits, takes, pins } = after

  only_admin = roles.all_changes(before.roles, (_, _, _) => tx.role >= admin_role)
  kept_only_admin = tx.keeps_rule("only the admin gives roles", only_admin)
  proved require kept_only_admin

  own_roles = before.roles_of(tx.user_id)
  only_producers = libraries.all_changes(before.libraries, (_, _, _) => own_roles.has(:producer))
  kept_only_producers = tx.keeps_rule("only a producer plans a library", only_producers)
  proved require kept_only_producers

  producers_lines = lines.all_changes(before.lines, (_, _, _) => own_roles.has(:producer))
  kept_producers_lines = tx.keeps_rule("only a producer supplies lines", producers_lines)
  proved require kept_producers_lines

  own_limit =
    limits.all_changes(before.limits, (id, _, _) => id == tx.user_id and own_roles.has(:performer))
  kept_own_limit = tx.keeps_rule("only the performer sets their limit", own_limit)
  proved require kept_own_limit

  only_recorders = takes.all_changes(before.takes, (_, old_take, new_take) => {
    is_own = own_roles.has(:performer) and new_take?.performer_id == tx.user_id
    old_take is not none or own_roles.has(:engineer) or is_own
  })

  kept_only_recorders =
    tx.keeps_rule("only an engineer or its performer starts a take", only_recorders)
  proved require kept_only_recorders

  only_engineers = takes.all_changes(before.takes, (_, old_take, new_take) => {
    own_roles.has(:engineer) or old_take?.review == new_take?.review
  })

  kept_only_engineers = tx.keeps_rule("only an engineer reviews a take", only_engineers)
  proved require kept_only_engineers

  engineers_pins = pins.all_changes(before.pins, (_, _, _) => own_roles.has(:engineer))
  kept_engineers_pins = tx.keeps_rule("only an engineer pins or unpins", engineers_pins)
  proved require kept_engineers_pins
}
