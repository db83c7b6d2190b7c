// The daily limit, from the row that a performer sets to the take that it refuses. daily_limit.stet
// has its arithmetic.
part of state

// ## Refusing a take

// Fails if a take in this style would be past the limit. Otherwise returns whether it's demanding.
fn State.check_limit(self, library: OpenLibrary, style: Style, now: Moment) -> Bool {
  allowance = @allowance(library, now)
  if not allowance.permits(library.needs, style) {
    fail error.conflict(
      "the performer has no demanding takes left today",
      code: "daily_limit_reached",
    )
  }

  allowance.is_demanding(library.needs, style)
}

// These hold even for a route that forgets that check.
fn keep_limit_rules(before: State, after: State, edit tx: Tx) {
  // Each take is judged by the count before the change, so a change may add only one.
  within_limit = after.takes.size() <= before.takes.size() + 1
    and after.takes.all_changes(before.takes, ((library_id, _), old_take, new_take) => {
      old_take is not none
        or (new_take is some(started) and before.may_start(library_id, started, tx.now))
    })

  kept_within_limit = tx.keeps_rule("demanding takes stop at the performer's limit", within_limit)
  proved require kept_within_limit

  has_a_say = after.takes.all_changes(before.takes, (_, old_take, new_take) => {
    started = new_take else return true
    old_take is not none or not started.is_demanding or before.can_set_limit(started.performer_id)
  })

  kept_has_a_say = tx.keeps_rule("a demanding take's performer can change their limit", has_a_say)
  proved require kept_has_a_say
}

// Whether a new take is within the limit, and is filed so that it counts toward the right one.
fn State.may_start(self, library_id: Str, attempt: Take, now: Moment) -> Bool {
  library = @libraries.get(library_id) else return false
  allowance = @allowance_of(library.performer_id, now)
  attempt.performer_id == library.performer_id
    and attempt.started_at == now
    and attempt.is_demanding == allowance.is_demanding(library.needs, attempt.style)
    and (allowance.used < allowance.limit.demanding_takes or not attempt.is_demanding)
}

// ## What's left of today

pub fn State.allowance(self, library: OpenLibrary, now: Moment) -> Allowance {
  @allowance_of(library.performer_id, now)
}

// The rules and the routes both call this, so the rules wouldn't notice a wrong count. A proof
// doesn't know what `count` returns for a range of an index, so limits.tests compares that with a
// scan. It knows more of `keys`, but that would copy the whole day's keys for each take.
fn State.allowance_of(self, performer_id: Str, now: Moment) -> Allowance {
  claim result.limit
    == if @can_set_limit(performer_id) {
      @limit_of(performer_id)
    } else {
      DailyLimit { ..@limit_of(performer_id), demanding_takes: 0 }
    }

  claim result.used == @demanding_takes(performer_id, result.limit.day_of(now)).count()

  var limit = @limit_of(performer_id)

  // Someone who can't lower their limit has no demanding takes left. Their marks still apply.
  if not @can_set_limit(performer_id) { limit.demanding_takes = 0 }

  used = @demanding_takes(performer_id, limit.day_of(now)).count()
  Allowance { limit, used }
}

spec fn Take.uses_limit_of(self, performer_id: Str, day: Day) -> Bool {
  @is_demanding and @performer_id == performer_id and day.start <= @started_at < day.end
}

type TakesByTime = store.Iter<(Text, Text), Take, store.InMemory, store.ByIndex<(Text, Moment)>>

// A performer's demanding takes in one day, in all of their libraries.
fn State.demanding_takes(self, performer_id: Str, day: Day) -> TakesByTime {
  from self
  claim not result.has_started
  claim every key in result.keys() {
    @takes.row(key) is some(attempt) and attempt.uses_limit_of(performer_id, day)
  }

  claim every key: (Text, Text) {
    if @takes.row(key) is some(attempt) and attempt.uses_limit_of(performer_id, day) {
      result.keys().has(key)
    }
  }

  demanding = @takes.all_by(it => it.demanding)
  demanding.from((performer_id, day.start)).before((performer_id, day.end))
}

// ## The performer's own setting

pub fn State.set_limit(edit self, performer_id: Str, take limit: DailyLimit) {
  @limits.put(performer_id, limit)
}

pub fn State.limit(self, viewer: Viewer, performer_id: Str) -> DailyLimit {
  is_visible = viewer.may(:see_work_of(performer_id)) and @roles_of(performer_id).has(:performer)
  if not is_visible { fail error.not_found() }
  @limit_of(performer_id)
}

// The moods that a performer has marked and none of their libraries needs, which may be mistyped.
pub fn State.unmatched_moods(self, viewer: Viewer, performer_id: Str) -> List<Mood> {
  marked = @limit(viewer, performer_id).demanding.moods
  marked.filter(mood => @libraries.count_by(it => it.moods, (performer_id, "{mood}")) == 0)
}

fn State.limit_of(self, performer_id: Str) -> DailyLimit {
  claim if @limits.row(performer_id) is some(chosen) {
    result == chosen
  } else {
    result.demanding_takes == 0
  }

  @limits.get(performer_id) else DailyLimit.unset()
}
