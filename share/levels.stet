// The three levels at which a station is audited.
import ./roles { Role }

pub table Level | title: Str    | initial: Str | rhythm: Str | period: Str {
  team_leader   | "Team leader" | "T"          | "daily"     | "today"
  supervisor    | "Supervisor"  | "S"          | "weekly"    | "this week"
  manager       | "Manager"     | "M"          | "monthly"   | "this month"
}

pub fn Level.is_senior(self) -> Bool { self is not :team_leader }

pub table of_role(role: Role) -> Level? {
  :team_leader => some(:team_leader)
  :supervisor  => some(:supervisor)
  :manager     => some(:manager)
  :admin       => none
}

// The level at which someone of this rank audits, or none if they don't.
pub fn of_rank(rank: Int) -> Level? { of_role(roles.with_rank(rank)) }

// The mutation and the rules both go by `of_rank`, so they'd agree on a mistake in it.
claim of_rank(Role.team_leader.rank()) == :team_leader
claim of_rank(Role.supervisor.rank()) == :supervisor
claim of_rank(Role.manager.rank()) == :manager
claim of_rank(Role.admin.rank()) is none
