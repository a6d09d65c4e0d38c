fn partners(levels: [Level]) -> List<Size?> {
  sheet = levels.map(level => Audit { auditor_id: "", level, submitted_at: Moment.epoch() })
  List.filled_by(sheet.size, position => partner(sheet, position))
}

test "a senior audit is paired with the team leader's that came last before it" {
  expect partners([:team_leader, :team_leader, :supervisor, :team_leader]) == [none, none, 1, none]
}

test "a senior audit isn't paired with a later audit, or with another senior's" {
  expect partners([:supervisor, :manager, :team_leader]) == [none, none, none]
  expect partners([:team_leader, :supervisor, :manager]) == [none, 0, 0]
}
