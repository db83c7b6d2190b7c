// Who may see and do what. Handlers don't test the caller themselves.
part of state

// Who is asking. Only this module can make one.
pub check Viewer { pub readonly id: Text, roles: List<Role>, is_admin: Bool }

pub fn State.viewer(self, caller: http.SignedIn<Text>) -> Viewer {
  Viewer { id: caller.id, roles: @roles_of(caller.id), is_admin: caller.role >= admin_role }
}

// Who a change is for. Use this inside a change, so that a proof of the rules knows it too.
pub fn State.writer(self, tx: Tx) -> Viewer {
  Viewer { id: tx.user_id, roles: @roles_of(tx.user_id), is_admin: tx.role >= admin_role }
}

// Someone who has just joined has no role, and so can see nothing of the studio's.
pub fn State.roles_of(self, person_id: Str) -> List<Role> { @roles.get(person_id) else [] }

pub type Action = give_roles | list_people

fn Viewer.may(self, action: Action) -> Bool {
  match action {
    :give_roles => @is_admin
    :list_people => @is_admin or @roles.has(:producer)
  }
}

pub fn Viewer.permit(self, action: Action) {
  if not @may(action) {
    fail error.forbidden("your roles don't allow that", code: "not_allowed")
  }
}
