// Logging in, and the evaluators' accounts. Nobody can sign up by themselves.
//
// An evaluator's account is never removed, because a second account for the same person would
// count as a different evaluator at a retest.
import error
import json { Json }
import server/account
import server/http { Anyone, Created, NoLimit, Reply, Request, Response, SignedIn, Staff }
import server/members
import server/verbs { Verbs }
import ./state { chief_role, database }

const max_accounts = 200

pub const options = members.Options { max_members: max_accounts }

pub fn add_routes(edit router: http.Router<Text>) {
  router.write("POST /logout", log_out)
  router.read("GET /evaluators", list)
  router.write("PUT /evaluators/:id/access", set_access)

  // Hashing a password needs a longer time limit.
  router.with(members.slow, group => {
    group.write("POST /login", log_in)
    group.write("PUT /me/password", change_password)
    group.write("POST /evaluators", add)
    group.write("PUT /evaluators/:id/password", reset_password)
  })
}

// Adds the chief that the settings name, unless that name has been used. Staff may manage just the
// accounts whose role is below their own, so each new chief's is above every account's so far.
pub fn add_chief() {
  role = database.members().list().items.map(member => member.role + 1).max() else chief_role
  members.add_admin_from_env("CHIEF_NAME", "CHIEF_PASSWORD", database, role)
}

// server/members limits the rate of logins itself.
fn log_in(_: Anyone<NoLimit>, request: Request) -> Response {
  members.log_in_by_name(request, database)
}

fn log_out(caller: SignedIn<Text>, request: Request) -> Response {
  members.log_out(request, caller, database)
}

data PasswordChange is Json { old_password: account.Password, password: account.Password }

fn change_password(caller: SignedIn<Text>, request: Request, sent: PasswordChange) -> Response {
  members.new_password(request, caller, sent.old_password, sent.password, database, (_, member) => {
    member.to_response()
  })
}

data EvaluatorView is Json { id: Text, name: Text, is_enabled: Bool }
data EvaluatorList is Json { evaluators: List<EvaluatorView> }

fn view(member: members.Member) -> EvaluatorView {
  EvaluatorView { id: member.id, name: member.name, is_enabled: not member.disabled }
}

// The chiefs are listed too, and may evaluate like anyone else.
fn list(_: Staff<Text>) -> EvaluatorList {
  EvaluatorList { evaluators: database.members().list().items.map(view) }
}

pub fn disabled_ids(everyone: members.Members) -> Set<Text> {
  Set.of(everyone.list().items.filter(it => it.disabled).map(it => copy it.id))
}

data NewEvaluator is Json { name: Text, password: Text }

fn add(chief: Staff<Text>, request: Request, sent: NewEvaluator) -> Response {
  password = members.hash_password(sent.password, database)
  database.write(request, chief, (_, tx) => {
    member = members.add_account(edit tx, sent.name, password, database)
    Created(view(member.to_member())).respond()
  })
}

data NewPassword is Json { password: Text }

fn reset_password(chief: Staff<Text>, request: Request, id: Str, sent: NewPassword) -> Response {
  password = members.hash_password(sent.password, database)
  database.write(request, chief, (_, tx) => {
    members.set_password(edit tx, id, password, members.as_staff(chief), database)
    http.empty(204)
  })
}

data Access is Json { is_enabled: Bool }

fn set_access(chief: Staff<Text>, request: Request, id: Str, access: Access) -> Response {
  database.write(request, chief, (_, tx) => {
    if access.is_enabled {
      members.enable(edit tx, id, members.as_staff(chief), database)
    } else {
      members.disable(edit tx, id, members.as_staff(chief), database)
    }

    http.json_of(200, view(error.found(tx.members.get(id))))
  })
}
