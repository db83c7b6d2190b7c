// A service that chooses a performer's next line to record, for one studio.
//
// What must never happen, and what stops it. Each `keep_…_rules` is in state/, and runs at every
// change.
// - A transition counts without both of its sounds in one accepted part, at the right pitch and
//   mood. The claims in review/clips.stet and on `coverage.of_library` rule that out.
// - The prompt adds nothing, is outside its hold, is beaten by another line within it or is for a
//   take that would be refused, or a library with a gap is called complete, even under a hold. The
//   claims on `prompts.reply_for` rule those out.
// - The index lists what was rejected, or leaves out what's usable. The claims on `index.entry_of`
//   rule those out for each take, and index.tests reads every page.
// - The cut list lacks a transition that's in the index, or has one twice, or a cut strays outside
//   an accepted part. The claims on `places.choose` and `cuts.page_of` rule those out for each
//   style and page, `Part` refuses timings that stray, and cuts.tests reads every page.
// - A pin is lost or outranked, or outlasts a review that makes its place unusable. The claims in
//   state/pins.stet and on `State.set_review` say which pins go, and `keep_pin_rules` refuses a
//   stale one.
// - A review replaces one that's newer than the revision it names. The claims on `State.set_review`
//   rule that out, and `keep_review_rules` refuses a review that isn't the next revision.
// - Two takes have a verdict on the same audio, so that one's rejected audio is in the index as the
//   other's. `keep_review_rules` refuses such a review, and state/overlaps.stet proves that none is
//   missed, however the recording's name is composed or spaced.
// - A spelling such as 국어 is added as a pronunciation, so that a library needs a transition that
//   nobody says there. `keep_line_rules` refuses a new line with a final that would move.
// - Someone else sets a performer's limit, or someone plans, records, reviews or pins without the
//   role. `keep_access_rules` refuses those, whichever route tries.
// - A demanding take is started past the limit. `keep_limit_rules` refuses it, and the claims on
//   `State.demanding_takes` say which takes count toward the limit.
// - Someone who can't change their own limit is prompted for a demanding take, or put through one.
//   A claim on `prompts.reply_for` rules out the first, and `keep_limit_rules` refuses the second.
// - A mark misses a mood that's spelled another way. Only moods.stet can make a `Mood`, from a
//   request or from a stored row, and it gives all of a mood's spellings one name.
// - A change to a limit or to the needs drops a demanding mark that nobody asked to remove. Marks
//   change through `Demanding.changed_by`, and model.tests leaves out each optional field.
// - Someone who has been replaced as admin gives roles. `accounts.add_admin` ends their role in the
//   change that adds the next, and the claim above `main` says that nothing ever gives it back.
// - A performer sees another's work. Lines and takes are reached only through an `OpenLibrary`, and
//   state/privacy.stet proves that an outsider gets none.
// - A mistyped name in a query is ignored. `queries.read` refuses a name that a route's handler
//   doesn't take, and package.stet lets nothing else add a route that reads.
// - Someone with no role keeps the server busy with large bodies. The routes that take those call
//   `permit_ahead`, and package.stet keeps the slow step on text in typed_text.stet.

import cores
import settings
import system
import server/auth
import server/config
import server/http
import server/members
import server/saved_state
import ./accounts
import ./people
import ./libraries
import ./lines
import ./performers
import ./takes
import ./index
import ./cuts
import ./progress
import ./prompts
import ./state { database }

fn add_routes(edit router: http.Router<Text>) {
  accounts.add_routes(edit router)
  people.add_routes(edit router)
  libraries.add_routes(edit router)
  lines.add_routes(edit router)
  performers.add_routes(edit router)
  takes.add_routes(edit router)
  index.add_routes(edit router)
  cuts.add_routes(edit router)
  progress.add_routes(edit router)
  prompts.add_routes(edit router)
  router.health("/healthz", () => true)
}

fn sign_in(request: http.SignInRequest) -> auth.SignIn<Text> {
  members.identify_caller(request, database.members())
}

// No existing account is ever made an admin.
claim before members.set_role(_, _, role, _, _) { role < state.admin_role }

pub fn main() {
  system.private_file_modes()  // so that this machine's other users can't read what it saves
  host = settings.host("HOST") else "127.0.0.1"
  port = settings.port("PORT") else 8080
  http_config = http.Config { max_body: 65_536, logged_params: ["id"] }

  // Check the settings first, since opening the data may upgrade it, and that can't be undone.
  http_config.validate(host)
  with saved_state.Store = database.open() {
    accounts.add_admin()
    cores.each(config.core_count(port), _ => {
      http.serve(
        host,
        port,
        http_config,
        sign_in,
        http.coded_errors,
        add_routes,
        store: database.upkeep(),
      )
    })
  }
}
