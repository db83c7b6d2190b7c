// The stored data, and the rules that every change to it has to follow. The tables are private, so
// routes get their rows through access.stet.
part access

import error
import server/http
import server/saved_state { Tx }
import server/store
import ./daily_limit { DailyLimit }
import ./pronunciation { Pronunciation }
import ./styles { Needs }

// The library's own role for the studio's admin, who hands out the roles below.
pub const admin_role = 1

pub type Role = producer | engineer | performer

pub type LibraryName = Text
  where not it.is_blank() and it.char_count() <= 200, "must have 1 to 200 characters"

pub data Library { name: LibraryName, performer_id: Text, needs: Needs }

pub type LineText = Text
  where not it.is_blank() and it.char_count() <= 400, "must have 1 to 400 characters"

pub data Line { text: LineText, pronunciation: Pronunciation }

const max_lines = 10_000

pub type State {
  roles: store.Table<Text, List<Role>> = store.Table(),  // by person
  libraries: store.Table<Text, Library> = store.Table(),
  lines: store.Table<(Text, Text), Line> = store.Table(),  // by library and id
  limits: store.Table<Text, DailyLimit> = store.Table(),   // by performer
}

pub State is store.Tables

pub const database = saved_state.Database<State>.new()

pub State is saved_state.Stored {
  keeps_members = true

  // This runs after every change, whichever route made it. If a rule is broken, nothing is saved.
  fn rules(before: State, after: State, edit tx: Tx) {
    // A new table won't compile until it's listed here.
    State { roles, libraries, lines, limits } = after

    only_admin = roles.all_changes(before.roles, (_, _, _) => tx.role >= admin_role)
    tx.guard_rule("only the admin gives roles", only_admin)

    own_roles = before.roles_of(tx.user_id)
    only_producers = libraries.all_changes(before.libraries, (_, _, _) => own_roles.has(:producer))
    tx.guard_rule("only a producer plans a library", only_producers)

    one_voice = libraries.all_changes(before.libraries, (_, old_library, new_library) => {
      old_library is none or old_library?.performer_id == new_library?.performer_id
    })

    tx.guard_rule("a library keeps its performer", one_voice)

    producers_lines = lines.all_changes(before.lines, (_, _, _) => own_roles.has(:producer))
    tx.guard_rule("only a producer supplies lines", producers_lines)

    lines_fit = lines.all_changes(
      before.lines,
      ((library_id, _), _, _) => lines.count_under(library_id) <= max_lines,
    )
    tx.guard_rule("the lines fit", lines_fit, message: "A library has at most 10,000 lines.")

    own_limit = limits.all_changes(
      before.limits,
      (id, _, _) => id == tx.user_id and own_roles.has(:performer),
    )
    tx.guard_rule("only the performer sets their limit", own_limit)
  }
}

// ## Changing rows

pub fn State.set_roles(edit self, person_id: Str, take roles: List<Role>) {
  @roles.put(person_id, roles)
}

pub fn State.add_library(edit self, id: Str, take library: Library) {
  @libraries.insert(id, library)
}

pub fn State.set_needs(edit self, library: OpenLibrary, needs: Needs) {
  if not @libraries.update(library.id, row => { row.needs = needs }) {
    panic("a library is never removed")
  }
}

pub fn State.add_line(edit self, library: OpenLibrary, id: Str, take line: Line) {
  @lines.insert((library.id, id), line)
}

pub fn State.remove_line(edit self, library: OpenLibrary, id: Str) {
  @lines.remove((library.id, id))
}

pub fn State.set_limit(edit self, performer_id: Str, take limit: DailyLimit) {
  @limits.put(performer_id, limit)
}
