// The studio's people and their roles.
import error
import json { Json }
import server/http { Request, Response, SignedIn }
import server/verbs { Verbs }
import ./paging { Page, PageQuery }
import ./queries
import ./state { database, Role }

pub fn add_routes(edit router: http.Router<Text>) {
  queries.read(edit router, "GET /people", list)
  router.write("PUT /people/:id/roles", set_roles)
}

data PersonView is Json { id: Text, name: Text, roles: List<Role> }

fn list(caller: SignedIn<Text>, request: Request, query: PageQuery) -> Page<PersonView> {
  page = database.members().list(query.from, query.limit)
  database.read(request, state => {
    state.viewer(caller).permit(:list_people)
    items = page.items.map(member => {
      PersonView { id: member.id, name: member.name, roles: state.roles_of(member.id) }
    })

    Page { items, next: page.next }
  })
}

data NewRoles is Json { roles: List<Role> }

fn set_roles(caller: SignedIn<Text>, request: Request, id: Str, new: NewRoles) -> Response {
  database.write(request, caller, (state, tx) => {
    state.writer(tx).permit(:give_roles)
    member = error.found(tx.members.get(id))
    roles = Role.all.filter(role => new.roles.has(role))
    if state.roles_of(id).any(role => not roles.has(role)) { tx.withhold_stored_responses(id) }
    state.set_roles(id, roles)
    http.json_of(200, PersonView { id, name: member.name, roles })
  })
}
