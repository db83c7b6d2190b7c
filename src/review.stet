// An engineer's verdicts on the parts of one take. review/clips.stet says which transitions those
// make usable.
part review/clips

import json { Json }
import ./moods { Mood }
import ./pronunciation { Pronunciation }
import ./sounds { Transition }
import ./styles { Pitch, Style }

pub type Verdict = accepted | rejected

// When one sound is heard in the recording.
pub data Timing { start_ms: Size, end_ms: Size } where start_ms < end_ms, "must end after it begins"

pub type Timings = List<Timing>
  where every i in 1..it.size { it[i - 1].end_ms <= it[i].start_ms },
    "must be in order, with no time in common"

// A run of sounds, including both ends, and where it is in the recording. `pitch` and `mood` are
// what the engineer heard, and can be left out if that's what the take was for.
pub data Part {
  verdict: Verdict,
  first_sound: Size,
  last_sound: Size,
  start_ms: Size,
  end_ms: Size,
  pitch: Pitch? = none,
  mood: Mood? = none,
  timings: Timings? = none,
}
  where first_sound <= last_sound and start_ms < end_ms, "must end after it begins",
    timings is none or verdict is :accepted, "can't have timings unless it's accepted",
    if timings is some(timed) { timed.size == last_sound - first_sound + 1 },
    "must have one timing for each of its sounds",
    if timings is some(timed) {
      every timing in timed { start_ms <= timing.start_ms and timing.end_ms <= end_ms }
    }, "must have its timings within its own times"

// No sound and no instant has two verdicts.
pub type Parts = List<Part>
  where every i in 1..it.size { it[i - 1].precedes(it[i]) },
    "must be in order, with no sound or time in common"

fn Part.precedes(self, next: Part) -> Bool {
  @last_sound < next.first_sound and @end_ms <= next.start_ms
}

// The studio's name for an audio file, which the service never opens.
pub type RecordingName = Text where it.size <= 1_000

// A take's first review is 1, and each one that replaces another is one more.
pub type Revision = Int where it >= 1

fn says_where(recording: Str, parts: [Part]) -> Bool {
  parts.is_empty() or not recording.is_blank()
}

// A review as it's stored and shown.
pub data Review { recording: RecordingName = "", parts: Parts, revision: Revision = 1 }
  where says_where(recording, parts), "must name the recording that its parts are in"

pub Review is Json

// A review as it's sent. `replaces` is the revision that its sender last saw, or 0 for none. In
// JSON that's "revision", so a review that has been read can be changed and sent back.
//
// The two can't share a `format.Flat` of their fields. That's read last, so a body with several
// faults would be refused for another one than its first.
pub data NewReview { recording: RecordingName = "", parts: Parts, replaces: Int? = none }
  where says_where(recording, parts), "must name the recording that its parts are in"

pub NewReview is Json { replaces as "revision" }

pub fn NewReview.numbered(self, revision: Revision) -> Review {
  Review { recording: @recording, parts: @parts, revision }
}

pub fn Review.fits(self, spoken: Pronunciation) -> Bool {
  @parts.all(part => part.last_sound < spoken.sounds.size)
}
