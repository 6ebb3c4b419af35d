// The kinds of event, and the points that each one scores.
//
// An action's position here is its symbol in saved files, so add new ones only at the end.
pub table Action    | points: u8 {
  inbound           | 0
  defensive_rebound | 0
  steal             | 0
  offensive_rebound | 0
  dribble           | 0
  pass              | 0
  handoff           | 0
  corner_pass       | 0
  entry_pass        | 0
  lob               | 0
  screen            | 0
  roll              | 0
  pop               | 0
  switch            | 0
  cut               | 0
  drive             | 0
  post_up           | 0
  isolation         | 0
  double_team       | 0
  pump_fake         | 0
  foul              | 0
  timeout           | 0
  turnover          | 0
  missed_free_throw | 0
  missed_two        | 0
  missed_three      | 0
  made_free_throw   | 1
  made_two          | 2
  made_three        | 3
}

// Returns the name as an analyst types it, such as corner-pass.
pub fn Action.label(self) -> Text { @name.replace("_", "-") }

// One step of a search, which any of these actions meets.
pub type Choices = List<Action>
