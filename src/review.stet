// An engineer's verdicts on the parts of one take. review/clips.stet says which transitions those
// make usable.
part review/clips

import json { Json }
import unicode
import ./pronunciation { Pronunciation }
import ./sounds { Transition }
import ./styles { Mood, Pitch, Style }
import ./typed_text

pub type Verdict = accepted | rejected

// When one sound is heard in the recording.
pub data Timing { start_ms: Size, end_ms: Size } where start_ms < end_ms, "must end after it begins"

pub type Timings = List<Timing>
  where every i in 1..it.size { it[i - 1].end_ms <= it[i].start_ms },
    "must be in order, with no time in common"

// A run of sounds, including both ends, and where it is in the recording. `pitch` and `mood` are
// what the engineer heard, and can be left out if that's what the take was for.
pub data Part {
  verdict: Verdict,
  first_sound: Size,
  last_sound: Size,
  start_ms: Size,
  end_ms: Size,
  pitch: Pitch? = none,
  mood: Mood? = none,
  timings: Timings? = none,
}
  where first_sound <= last_sound and start_ms < end_ms, "must end after it begins",
    timings is none or verdict is :accepted, "can't have timings unless it's accepted",
    if timings is some(timed) { timed.size == last_sound - first_sound + 1 },
    "must have one timing for each of its sounds",
    if timings is some(timed) {
      every timing in timed { start_ms <= timing.start_ms and timing.end_ms <= end_ms }
    }, "must have its timings within its own times"

// No sound and no instant has two verdicts.
pub type Parts = List<Part>
  where every i in 1..it.size { it[i - 1].precedes(it[i]) },
    "must be in order, with no sound or time in common"

fn Part.precedes(self, next: Part) -> Bool {
  @last_sound < next.first_sound and @end_ms <= next.start_ms
}

// The studio's name for an audio file, which the service never opens.
pub type RecordingName = Text where it.size <= 1_000

// A take's first review is 1, and each one that replaces another is one more.
pub type Revision = Int where it >= 1

pub data Review { recording: RecordingName = "", parts: Parts, revision: Revision = 1 }
  where parts.is_empty() or not recording.is_blank(),
    "must name the recording that its parts are in"

pub Review is Json

// A review as it's sent. Its `revision` is the one that it replaces, or 0 for none. So a review
// that has been read can be changed and sent back.
pub data NewReview { recording: RecordingName = "", parts: Parts, revision: Int? = none }
  where parts.is_empty() or not recording.is_blank(),
    "must name the recording that its parts are in"

pub NewReview is Json

// What all spellings of its recording's name share, or none if it names no recording. It's never
// shown, since it may not open the file.
pub fn Review.recording_key(self) -> Text? {
  // Names are one if they differ only in the spaces around them, or in how they're composed.
  claim (result is none) == unicode.trim(@recording).is_empty()
  claim if result is some(key) { key == unicode.nfc(unicode.trim(@recording)) }

  // So no verdict escapes comparison.
  claim @parts.is_empty() or result is not none

  name = unicode.trim(@recording)
  if name.is_empty() { none } else { typed_text.compose_short(name) }
}

pub fn Review.fits(self, spoken: Pronunciation) -> Bool {
  @parts.all(part => part.last_sound < spoken.sounds.size)
}

spec fn Part.shares_time_with(self, other: Part) -> Bool {
  @start_ms < other.end_ms and other.start_ms < @end_ms
}

proof fn are_in_order(parts: Parts) {
  claim every later in 0..parts.size {
    every earlier in 0..later { parts[earlier].end_ms <= parts[later].start_ms }
  }
}

// Whether both give a verdict on some instant of one recording.
pub spec fn Review.shares_audio_with(self, other: Review) -> Bool {
  @recording_key() is some(key) and other.recording_key() == key and any ours in @parts {
    any theirs in other.parts { ours.shares_time_with(theirs) }
  }
}

pub fn Review.overlaps(self, other: Review) -> Bool {
  claim result == @shares_audio_with(other)

  // Both lists are in order, so the part that ends first can be passed.
  proof are_in_order(@parts)
  proof are_in_order(other.parts)

  var ours = 0, theirs = 0
  while ours < @parts.size and theirs < other.parts.size {
    // No part that's been passed shares time with any of the other review's.
    invariant every i, our_part in @parts {
      every j, their_part in other.parts {
        if i < ours or j < theirs { not our_part.shares_time_with(their_part) }
      }
    }

    if @parts[ours].end_ms <= other.parts[theirs].start_ms {
      ours += 1
    } else if other.parts[theirs].end_ms <= @parts[ours].start_ms {
      theirs += 1
    } else {
      // This comes last, since a search may pass thousands of reviews and composing is slow.
      return @recording_key() is some(key) and other.recording_key() == key
    }
  }

  false
}

// The stretch of its recording that a review's parts lie in, with any gaps between them.
pub data Span { start_ms: Size, end_ms: Size }

pub fn Review.span(self) -> Span? {
  claim every part in @parts {
    result is some(span) and span.start_ms <= part.start_ms and part.end_ms <= span.end_ms
  }

  proof are_in_order(@parts)
  Span { start_ms: (try @parts.first()).start_ms, end_ms: (try @parts.last()).end_ms }
}
