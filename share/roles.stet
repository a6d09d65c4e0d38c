// Each account has one role, which is saved as its rank (`user.role`). An export that takes `Staff`
// in place of `User` refuses everyone but admins.

pub type Role = team_leader | supervisor | manager | admin

// A saved rank can't change its meaning, so there's a gap for roles that are added later.
pub table Role.rank(self) -> Int {
  :team_leader => 0
  :supervisor  => 1
  :manager     => 2
  :admin       => 5
}

pub fn with_rank(rank: Int) -> Role {
  if rank >= Role.admin.rank() { return :admin }
  if rank >= Role.manager.rank() { return :manager }
  if rank >= Role.supervisor.rank() { :supervisor } else { :team_leader }
}

claim every role: Role { with_rank(role.rank()) == role }

pub table Role.title(self) -> Str {
  :team_leader => "Team leader"
  :supervisor  => "Supervisor"
  :manager     => "Manager"
  :admin       => "Admin"
}

// Whether someone of this rank may change the stations and the checklist.
pub fn sets_up_plant(rank: Int) -> Bool {
  claim result == (with_rank(rank) is :manager | :admin)

  rank >= Role.manager.rank()
}
