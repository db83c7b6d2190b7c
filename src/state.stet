// The stored data, and the rules that every change to it has to follow. Each part in state/ has one
// subject: its rows, the ways to read and change them, and its rules. The tables are private, so a
// route reaches a library's rows only once state/access.stet has opened that library for it.
part state/access
part state/libraries
part state/limits
part state/lines
part state/overlaps
part state/pins
part state/privacy
part state/reviews
part state/takes

import error
import unicode
import server/http
import server/saved_state { Tx }
import server/store
import ./daily_limit { Allowance, DailyLimit, Day }
import ./moods { Mood }
import ./pronunciation { Pronunciation }
import ./review { Clip, NewReview, Part, Parts, Review }
import ./sounds { Transition }
import ./styles { Needs, Style }
import ./typed_text

pub type State {
  roles: store.Table<Text, List<Role>> = store.Table(),  // by person
  libraries: store.Table<Text, Library, store.InMemory, LibraryIndexes> = store.Table(),
  lines: store.Table<(Text, Text), Line> = store.Table(),  // by library and id
  limits: store.Table<Text, DailyLimit> = store.Table(),   // by performer
  takes: store.Table<(Text, Text), Take, store.InMemory, TakeIndexes> = store.Table(),
  pins: store.Table<PinKey, Pin, store.InMemory, PinIndexes> = store.Table(),
}

pub State is store.Tables

pub const database = saved_state.Database<State>.new()

pub State is saved_state.Stored {
  keeps_members = true

  // This runs after every change, whichever route made it. If a rule is broken, nothing is saved.
  // Where one has a `proved require`, it's also proved that no route breaks it.
  fn rules(before: State, after: State, edit tx: Tx) {
    keep_access_rules(before, after, edit tx)
    keep_library_rules(before, after, edit tx)
    keep_line_rules(before, after, edit tx)
    keep_take_rules(before, after, edit tx)
    keep_limit_rules(before, after, edit tx)
    keep_review_rules(before, after, edit tx)
    keep_pin_rules(before, after, edit tx)

    // A function passes its helpers' `proved require` lines on to its callers only if it has one
    // too. Without this, they would have to hold of any change, and not just of the routes'.
    proved require true
  }
}
