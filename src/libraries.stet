// A library is one performer's voice, in the pitches and moods that a producer asks for.
import error
import json { Json }
import server/http { Created, Reply, Request, Response, SignedIn }
import server/verbs { Verbs }
import ./paging { Page, PageQuery }
import ./queries
import ./state { database, Library, LibraryName, OpenLibrary }
import ./styles { DemandingChange, Moods, Needs, Pitches }

pub fn add_routes(edit router: http.Router<Text>) {
  router.write("POST /libraries", create)
  queries.read(edit router, "GET /libraries", list)
  queries.read(edit router, "GET /libraries/:id", show)
  router.write("PUT /libraries/:id/needs", set_needs)
}

data LibraryView is Json { id: Text, name: Text, performer_id: Text, needs: Needs }

fn view_of(library: OpenLibrary) -> LibraryView {
  LibraryView {
    id: library.id,
    name: library.name,
    performer_id: library.performer_id,
    needs: library.needs,
  }
}

fn check_needs(needs: Needs) {
  if needs.problem() is some(problem) { fail error.bad_request("{problem}", code: "bad_needs") }
}

data NewLibrary is Json { name: LibraryName, performer_id: Text, needs: Needs }

fn create(caller: SignedIn<Text>, request: Request, new: NewLibrary) -> Response {
  database.write(request, caller, (state, tx) => {
    writer = state.writer(tx)
    writer.permit(:plan)
    check_needs(new.needs)
    error.check(
      state.roles_of(new.performer_id).has(:performer),
      "no performer has that id",
      code: "bad_performer",
    )

    id = tx.new_id()
    state.add_library(id, Library {
      name: new.name,
      performer_id: new.performer_id,
      needs: new.needs,
    })

    Created(view_of(state.library(writer, id))).respond()
  })
}

fn list(caller: SignedIn<Text>, request: Request, query: PageQuery) -> Page<LibraryView> {
  database.read(request, state => {
    viewer = state.viewer(caller)
    page = state.library_ids(viewer, query.from, query.limit)
    Page { items: page.items.map(id => view_of(state.library(viewer, id))), next: page.next }
  })
}

fn show(caller: SignedIn<Text>, request: Request, id: Str) -> LibraryView {
  database.read(request, state => view_of(state.library(state.viewer(caller), id)))
}

data NewNeeds is Json {
  pitches: Pitches,
  moods: Moods,
  demanding: DemandingChange = DemandingChange {},
}

fn set_needs(caller: SignedIn<Text>, request: Request, id: Str, new: NewNeeds) -> Response {
  database.write(request, caller, (state, tx) => {
    writer = state.writer(tx)
    library = state.library(writer, id)
    writer.permit(:plan)

    demanding = library.needs.demanding.changed_by(new.demanding)
    needs = Needs { pitches: new.pitches, moods: new.moods, demanding }
    check_needs(needs)
    state.set_needs(library, needs)
    http.json_of(200, view_of(state.library(writer, id)))
  })
}
