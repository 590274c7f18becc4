// Who is calling, and which rows they may reach.
import json { Json }

// In order of rank, since the library knows a role by its number. A coach is its "staff".
pub type Role = rider | coach
pub Role is Json

pub fn role_of(rank: Int) -> Role {
  if rank >= Int(Role.coach) { :coach } else { :rider }
}
