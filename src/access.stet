// Who may see and do what. Queries and mutations ask these functions, and don't test the user
// themselves.
import server/backend { User }
import ./roles { Role }

pub type Action = change_bridges | apply | see_all_permits | manage_people

table role_may(role: Role, action: Action) -> Bool {
  :hauler   | :apply                              => true
  :engineer | :change_bridges or :see_all_permits => true
  :admin    | :manage_people or :see_all_permits  => true
  _         | _                                   => false
}

pub fn may(user: User, action: Action) -> Bool { role_may(roles.with_rank(user.role), action) }
