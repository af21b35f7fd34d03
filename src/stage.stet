// How far an update has got.
pub table Stage | is_open: Bool {
  pulling       | true  // The server wants the old memory.
  ready         | true  // The old memory is saved and converted.
  writing       | true  // The balance has been allowed to erase, and is fetching blocks.
  activating    | true  // What the balance read back was right, and it has been allowed to activate.
  done          | false  // The balance runs the new firmware.
  stopped       | false  // The old memory is saved, but a field can't be converted.
}
