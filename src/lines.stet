// The lines that a producer supplies for a library.
import error
import json { Json }
import server/http { Created, Later, Reply, Request, Response, SignedIn }
import server/verbs { Verbs }
import ./paging { Page, PageQuery }
import ./pronunciation { Pronunciation, PronunciationError }
import ./queries
import ./state { database, Line, LineText, permit_ahead }

pub fn add_routes(edit router: http.Router<Text>) {
  router.with(http.Options { max_body: 4 << 20 }, group => {
    group.write("POST /libraries/:id/lines", add)
  })

  queries.read(edit router, "GET /libraries/:id/lines", list)
  router.write("DELETE /libraries/:id/lines/:line_id", remove)
}

// An engineer names the parts of a take by these positions.
pub data SoundView { position: Int, sound: Text, syllable: Text }

pub data LineView {
  id: Text,
  text: Text,
  pronunciation: Text,
  syllables: Int,
  sounds: List<SoundView>,
}

pub LineView is Json

pub fn view_of(id: Str, line: Line) -> LineView {
  claim result.id == id and result.text == line.text
  claim result.pronunciation == line.pronunciation.spelling
  claim result.syllables == line.pronunciation.syllables

  // An engineer who goes by these positions judges the sounds that they meant to.
  claim result.sounds.size == line.pronunciation.sounds.size
  claim every position, shown in result.sounds {
    shown.position == position and shown.sound == line.pronunciation.sounds[position].sound.label
  }

  var sounds = List<SoundView>()
  for position, spoken in line.pronunciation.sounds {
    sounds.push(SoundView { position, sound: spoken.sound.label, syllable: "{spoken.syllable}" })
  }

  LineView {
    id,
    text: line.text,
    pronunciation: line.pronunciation.spelling,
    syllables: line.pronunciation.syllables,
    sounds,
  }
}

data NewLine { text: LineText, pronunciation: Text }
type Batch = List<NewLine> where 1 <= it.size <= 1_000, "must have 1 to 1,000 lines"
data NewLines is Json { lines: Batch }
data Added is Json { ids: List<Text> }

// Adds all of the lines, or none.
fn add(caller: SignedIn<Text>, request: Request, id: Str, new: Later<NewLines>) -> Response {
  permit_ahead(caller, id, :plan)
  lines = parse_lines(new.read().lines)
  database.write(request, caller, (state, tx) => {
    writer = state.writer(tx)
    library = state.library(writer, id)
    writer.permit(:plan)

    var ids = List<Text>()
    for line in lines {
      line_id = tx.new_id()
      state.add_line(library, line_id, line)
      ids.push(line_id)
    }

    Created(Added { ids }).respond()
  })
}

fn parse_lines(batch: [NewLine]) -> List<Line> {
  var lines = List<Line>()
  for index, line in batch {
    parsed = pronunciation.parse(line.pronunciation) catch problem {
      fail bad_pronunciation(index, explain(problem))
    }

    if parsed.carried_final() is some(number) {
      fail bad_pronunciation(
        index,
        "character {number} has a final that moves to the next syllable, so spell it as it sounds",
      )
    }

    lines.push(Line { text: line.text, pronunciation: parsed })
  }

  lines
}

fn bad_pronunciation(index: Int, take reason: error.Sentence) -> error.Error {
  refusal = error.bad_request(reason, code: "bad_pronunciation")
  error.with_field(refusal, "lines[{index}].pronunciation")
}

fn explain(problem: PronunciationError) -> error.Sentence {
  match problem {
    :no_syllables => "has no syllables"
    :too_long => "has over {pronunciation.max_characters} characters"
    :bad_character(number, :not_hangul) =>
      "character {number} isn't a Hangul syllable, a space or one of , . ? ! …"
    :bad_character(number, :unspoken_final) =>
      "character {number} has a final that's never spoken, so spell it as it sounds"
  }
}

fn list(caller: SignedIn<Text>, request: Request, id: Str, query: PageQuery) -> Page<LineView> {
  database.read(request, state => {
    library = state.library(state.viewer(caller), id)
    page = state.lines_of(library)
      .page(query.from, query.limit, ((_, line_id), line) => view_of(line_id, line))
    Page { items: page.items, next: page.next }
  })
}

fn remove(caller: SignedIn<Text>, request: Request, id: Str, line_id: Str) -> Response {
  database.write(request, caller, (state, tx) => {
    writer = state.writer(tx)
    library = state.library(writer, id)
    writer.permit(:plan)
    _ = state.line(library, line_id)
    state.remove_line(library, line_id)
    http.empty(204)
  })
}
