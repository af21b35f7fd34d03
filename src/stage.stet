// How far an update has got.
pub table Stage | is_open: Bool | was_allowed_to_erase: Bool {
  pulling       | true          | false  // The server wants the old memory.
  ready         | true          | false  // The old memory is saved and converted.
  writing       | true          | true   // The balance is erasing, or fetching blocks.
  activating    | true          | true   // Its read-back was right, so it may activate.
  done          | false         | true   // It runs the new firmware.
  stopped       | false         | false  // The old memory is saved, but can't be converted.
  canceled      | false         | false  // A technician ended it.
  abandoned     | false         | true   // The same, but the balance may have no firmware.
}

// The balance may have no firmware, and is counting on this update for it.
pub fn Stage.is_installing(self) -> Bool { @is_open and @was_allowed_to_erase }

// A step that's repeated leaves the stage as it is, which is always allowed.
pub table can_follow(earlier: Stage, later: Stage) -> Bool {
  :pulling    | :ready or :stopped or :canceled => true
  :ready      | :writing or :canceled           => true
  :writing    | :activating or :abandoned       => true
  :activating | :done or :writing or :abandoned => true
  _           | _                               => false
}
