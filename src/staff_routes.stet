// The routes for the staff's accounts. Nobody can sign themselves up.

import error
import json { Json }
import server/account { Password }
import server/http { Anyone, Created, NoLimit, Reply, Request, Response, SignedIn }
import server/members
import server/verbs { Verbs }
import ./access { Admin, Role }
import ./state { database }

pub fn add_routes(edit router: http.Router<Text>) {
  router.write("POST /logout", log_out)
  router.read("GET /staff", list)
  router.write("DELETE /staff/:id", remove)

  // These hash a password, so they get a longer time limit.
  router.with(members.slow, group => {
    group.write("POST /login", log_in)
    group.write("POST /password", change_password)
    group.write("POST /staff", add)
  })
}

// server/members limits the rate of logins itself.
fn log_in(_: Anyone<NoLimit>, request: Request) -> Response {
  members.log_in_by_name(request, database)
}

fn log_out(caller: SignedIn<Text>, request: Request) -> Response {
  members.log_out(request, caller, database)
}

data NewPassword is Json { old_password: Password, password: Password }

fn change_password(caller: SignedIn<Text>, request: Request, sent: NewPassword) -> Response {
  members.new_password(request, caller, sent.old_password, sent.password, database, (_, member) => {
    member.to_response()
  })
}

data Account is Json { id: Text, name: Text, role: Role }
data Accounts is Json { staff: List<Account> }

fn list(_: Admin) -> Accounts {
  everyone = database.members().list().items
  Accounts {
    staff: everyone.map(member => {
      Account { id: member.id, name: member.name, role: Role.of_rank(member.role) }
    }),
  }
}

data NewAccount is Json { name: Text, password: Text, role: Role }

fn add(admin: Admin, request: Request, new: NewAccount) -> Response {
  // An admin can't remove a peer, so a stolen session mustn't be able to make one.
  if new.role is :admin {
    fail error.bad_request("an admin is added by the server's settings")
  }

  hash = members.hash_password(new.password, database)
  database.write(request, admin, (_, tx) => {
    member = members.add_account(edit tx, new.name, hash, database)
    members.set_role(edit tx, member.id, new.role.rank, members.as_staff(admin), database)
    Created(Account { id: member.id, name: member.name, role: new.role }).respond()
  })
}

fn remove(admin: Admin, request: Request, id: Str) -> Response {
  database.write(request, admin, (_, tx) => {
    members.remove_account(edit tx, id, members.as_staff(admin), database)
    http.empty(204)
  })
}
