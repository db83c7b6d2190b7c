// The reviews that tests send. These types check nothing, so that a test can send a bad one.
import json { Json }

pub data SentTiming { start_ms: Int, end_ms: Int }
pub SentTiming is Json

pub data SentPart {
  verdict: Text,
  first_sound: Int,
  last_sound: Int,
  start_ms: Int,
  end_ms: Int,
  pitch: Text? = none,
  mood: Text? = none,
  timings: List<SentTiming>? = none,
}

pub SentPart is Json

pub data SentReview { recording: Text? = none, parts: List<SentPart>, revision: Int? = none }
pub SentReview is Json

pub const accepting_nothing = SentReview { parts: [] }

fn part_of(verdict: Str, sounds: (Int, Int), ms: (Int, Int)) -> SentPart {
  SentPart { verdict, first_sound: sounds.0, last_sound: sounds.1, start_ms: ms.0, end_ms: ms.1 }
}

// A review with one part, from its first sound to its last.
pub fn judging(verdict: Str, sounds: (Int, Int), ms: (Int, Int), recording: Str) -> SentReview {
  SentReview { recording, parts: [part_of(verdict, sounds, ms)] }
}

// A review that accepts one run of sounds, each of which lasts 100 ms.
pub fn accepting(first: Int, last: Int, recording: Str = "a.wav") -> SentReview {
  judging("accepted", (first, last), (first * 100, (last + 1) * 100), recording)
}

pub fn SentReview.also_accepting(self, sounds: (Int, Int), ms: (Int, Int)) -> SentReview {
  SentReview { ..self, parts: @parts + [part_of("accepted", sounds, ms)] }
}

pub fn SentReview.with_revision(self, revision: Int) -> SentReview {
  SentReview { ..self, revision }
}

pub fn timings_of(sounds: [(Int, Int)]) -> List<SentTiming> {
  sounds.map(ms => SentTiming { start_ms: ms.0, end_ms: ms.1 })
}

// Gives its last part a start and an end for each sound.
pub fn SentReview.timed(take self, sounds: [(Int, Int)]) -> SentReview {
  @parts[@parts.size - 1].timings = timings_of(sounds)
  self
}

// Says that its last part came out in this mood.
pub fn SentReview.heard_as(take self, mood: Str) -> SentReview {
  @parts[@parts.size - 1].mood = mood
  self
}
