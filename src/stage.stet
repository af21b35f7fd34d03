// How far an update has got.
pub table Stage | is_open: Bool {
  pulling       | true   // The server wants the old memory.
  ready         | true   // The old memory is saved and converted.
  stopped       | false  // The old memory is saved, but a field can't be converted.
}
