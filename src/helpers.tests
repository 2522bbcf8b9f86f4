// Ways of calling the planner and reading its answers, which the tests share.
import channel_planner { Channel, Conflicts, Dbm, Limit, Mistake, Plan, Survey, Tuning, plan }
import ./board { Board }

pub fn within(limit: Limit) -> Tuning { Tuning { max_retunes: limit } }

pub fn channels_of(found: Plan) -> List<Channel> { found.assignments.map(given => given.channel) }

// The channel that the planner gives each radio.
pub fn planned(survey: Survey, tuning: Tuning = Tuning {}) -> List<Channel> {
  channels_of(plan(survey, tuning))
}

// Their numbers alone.
pub fn numbers(survey: Survey, tuning: Tuning = Tuning {}) -> List<Int> {
  planned(survey, tuning).map(channel => channel.number)
}

// The radios that the plan changes, each written like "lab 36/20".
pub fn changes(survey: Survey, tuning: Tuning) -> List<Text> {
  plan(survey, tuning).assignments
    .filter(given => given.is_changed)
    .map(given => "{given.radio} {given.channel.number}/{given.channel.width}")
}

// The message of each conflict that the attempt fails with.
pub fn conflicts<T>(attempt: fn() -> T fails Mistake | Conflicts) -> List<Text> {
  _ = attempt() catch Conflicts(found) { return found.all.map(conflict => "{conflict}") }
  []
}

// Makes these channels today's settings.
pub fn tune_to(edit survey: Survey, channels: [Channel]) {
  for at, channel in channels { survey.radios[at].current = channel.setting() }
}

// A board on which every radio may have any of the survey's channels.
pub fn open_board(survey: Survey, client_dbm: Dbm = -60.0) -> Board {
  Board(survey.radios, survey.radios.map(_ => survey.channels), client_dbm)
}
