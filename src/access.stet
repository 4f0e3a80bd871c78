// Who may see and do what. Queries and mutations ask these functions, and don't test the user
// themselves.
import calls
import server/backend { User }
import ./roles { Role }

pub type Action = change_bridges | apply | see_all_permits | manage_people

table role_may(role: Role, action: Action) -> Bool {
  :hauler   | :apply                              => true
  :engineer | :change_bridges or :see_all_permits => true
  :admin    | :manage_people or :see_all_permits  => true
  _         | _                                   => false
}

pub fn may(user: User, action: Action) -> Bool { role_may(roles.with_rank(user.role), action) }

pub fn check(user: User, action: Action) {
  if not may(user, action) { fail calls.forbidden(refusal(action)) }
}

table refusal(action: Action) -> Str {
  :change_bridges  => "Only an engineer can add or change a bridge."
  :apply           => "Only a hauler can apply for a permit."
  :see_all_permits => "Only engineers and admins can see other people's permits."
  :manage_people   => "Only an admin can manage people."
}
