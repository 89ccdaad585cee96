// Staff log in with a password. An admin adds and removes them.
import error
import json { Json }
import server/account { Password }
import server/db { Tx }
import server/http { Anyone, NoLimit, Request, Response, SignedIn }
import server/idempotency_sql
import server/members
import server/members_sql
import server/verbs { Verbs }
import ./access { Admin, accounts }

pub fn add_routes(edit router: http.Router<Text>) {
  router.with(members.slow, group => {
    group.write("POST /login", log_in)
    group.write("PUT /password", change_password)
    group.write("POST /staff", add_staff)
  })

  router.write("POST /logout", log_out)
  router.read("GET /staff", list_staff)
  router.change("DELETE /staff/:id", remove_staff)
}

// The library slows down whoever guesses at passwords.
fn log_in(_: Anyone<NoLimit>, request: Request) -> Response {
  members.log_in_by_name(request, accounts)
}

fn log_out(caller: SignedIn<Text>, request: Request) -> Response {
  members.log_out(request, caller, accounts)
}

data PasswordChange is Json { old_password: Password, new_password: Password }

// This ends all of the caller's sessions, and replies with a new one.
fn change_password(caller: SignedIn<Text>, request: Request, sent: PasswordChange) -> Response {
  members.new_password(
    request,
    caller,
    sent.old_password,
    sent.new_password,
    accounts,
    (_, member) => { member.to_response() },
  )
}

data NewStaff is Json { name: Text, password: Text }

fn add_staff(admin: Admin, request: Request, new: NewStaff) -> Response {
  hash = members.hash_password(new.password, accounts)
  idempotency_sql.write(request, http.caller_of_staff(admin.staff), tx => {
    added = members.add_account(edit tx, new.name, hash, accounts)
    members.set_role(edit tx, added.id, access.staff_role, members.as_staff(admin.staff), accounts)
    members.Member { ..added.to_member(), role: access.staff_role }.to_response(201)
  })
}

data StaffList is Json { items: List<members.Member> }

fn list_staff(_: Admin) -> StaffList { StaffList { items: members_sql.list().items } }

// The caller is an admin who isn't removed here, so one always remains. Every write locks its
// caller's session until it commits, so if two remove each other, one waits and then gets 401.
fn remove_staff(admin: Admin, edit tx: Tx, id: Str) {
  if id == admin.staff.id {
    fail error.forbidden("You can't remove yourself.", code: "outranked")
  }

  members.remove_account(edit tx, id, members.allowed_by_app(), accounts)
}
