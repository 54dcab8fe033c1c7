// A count's stages, and what can be done in each. The server refuses by this table, and the page
// hides its buttons by it.
pub type Stage = planning | night | follow_up | closed

pub type Action = delete_count | set_up | place_decoys | send_total | arrive | go_home | answer

pub table Stage.next(self) -> Stage? {
  :planning  => :night
  :night     => :follow_up
  :follow_up => :closed
  :closed    => none
}

pub fn Stage.is_under_way(self) -> Bool { self is :night | :follow_up }

// Returns why something can't be done at this stage, or none if it can. The first match wins.
pub table Stage.refusal(self, action: Action) -> Str? {
  :closed             | _             => "This count has closed, so it can't be changed."
  _                   | :set_up       => none
  :planning           | :delete_count => none
  _                   | :delete_count => "A count can't be deleted once its night has started."
  :planning or :night | :place_decoys => none
  _                   | :place_decoys => "Decoys can't be added, moved or removed once the follow-up is open."
  :planning           | :send_total   => "Totals can be sent once the night has started."
  _                   | :send_total   => none
  :follow_up          | :answer       => none
  _                   | :answer       => "You can answer once the follow-up is open."
  :night              | :arrive       => none
  _                   | :arrive       => "You can only check in at your spot during the night."
  :planning           | :go_home      => "The night hasn't started yet."
  _                   | :go_home      => none
}

pub fn Stage.allows(self, action: Action) -> Bool { @refusal(action) is none }
