test "a library keeps its performer" {
  library = library_for("stranger")
  expect who_may(staffed(), state => state.libraries.put("voice", library)).is_empty()
  expect who_may(staffed(), state => state.libraries.remove("voice")).is_empty()
}
