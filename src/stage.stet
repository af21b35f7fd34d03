// How far an update has got.
pub table Stage | is_open: Bool {
  pulling       | true  // The server wants the old memory.
  ready         | true  // The old memory is saved and converted.
  writing       | true  // The balance has been allowed to erase, and is fetching blocks.
  activating    | true  // What the balance read back was right, and it has been allowed to activate.
  done          | false  // The balance runs the new firmware.
  stopped       | false  // The old memory is saved, but a field can't be converted.
  canceled      | false  // A technician ended it before erasing was allowed.
  abandoned     | false  // A technician ended it afterward, so the balance may have no firmware.
}

// A step that's repeated leaves the stage as it is, which is always allowed.
pub table can_follow(earlier: Stage, later: Stage) -> Bool {
  :pulling    | :ready or :stopped or :canceled => true
  :ready      | :writing or :canceled           => true
  :writing    | :activating or :abandoned       => true
  :activating | :done or :writing or :abandoned => true
  _           | _                               => false
}
