// The stored libraries. access.stet opens one for those who may see it.
part of state

pub type LibraryName = Text
  where not it.is_blank() and it.char_count() <= 200, "must have 1 to 200 characters"

pub data Library { name: LibraryName, performer_id: Text, needs: Needs }

data LibraryIndexes { moods: store.Index<(Text, Text)> }  // by performer and mood

LibraryIndexes is store.Indexes<Text, Library> {
  fn add_keys(edit self, _id: Text, library: Library) {
    for mood in library.needs.moods { @moods.add((library.performer_id, "{mood}")) }
  }
}

pub fn State.add_library(edit self, id: Str, take library: Library) {
  @libraries.insert(id, library)
}

pub fn State.set_needs(edit self, library: OpenLibrary, needs: Needs) {
  if not @libraries.update(library.id, row => { row.needs = needs }) {
    panic("a library is never removed")
  }
}

fn keep_library_rules(before: State, after: State, edit tx: Tx) {
  one_voice = after.libraries.all_changes(before.libraries, (_, old_library, new_library) => {
    old_library is none or old_library?.performer_id == new_library?.performer_id
  })

  kept_one_voice = tx.keeps_rule("a library keeps its performer", one_voice)
  proved require kept_one_voice
}
