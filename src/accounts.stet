// Logging in, and the accounts that supervisors manage.
//
// Nothing here sets someone else's password, since whoever could do that could record findings in
// their name. People are invited, and choose their own.
import error
import json { Json }
import settings { Given }
import server/account { Password }
import server/auth
import server/db { Tx }
import server/http { Anyone, NoLimit, Request, Response, SignedIn }
import server/members
import server/members_sql
import server/password_reset
import server/verbs { Verbs }
import ./access { Role, Supervisor }
import ./database { accounts }
import ./parameters

pub fn add_routes(edit router: http.Router<Text>) {
  // These hash a password, so they get a longer time limit.
  router.with(members.slow, group => {
    group.write("POST /login", log_in)
    group.write("POST /join", join)
    group.write("POST /password", change_password)
  })

  router.write("POST /logout", log_out)
  router.read("GET /accounts", list_accounts)

  // A code is never stored, so a retry can't be sent the same one. It gets a new one.
  router.change("POST /accounts", invite, key: :ignored)
  router.change("POST /accounts/:id/disable", disable)
  router.change("POST /accounts/:id/enable", enable)
}

data Account is Json { id: Text, name: Text, role: Role, is_invited: Bool, is_disabled: Bool }

fn Account.of(member: members.Member) -> Account {
  Account {
    id: member.id,
    name: member.name,
    role: Role.all[member.role],
    is_invited: member.invited,
    is_disabled: member.disabled,
  }
}

fn account_response(status: u16, member: members.Member) -> Response {
  http.json(status, json.encode(Account.of(member)))
}

// The library slows down a guesser, so this and `join` need no limit of their own.
fn log_in(_: Anyone<NoLimit>, request: Request) -> Response {
  login = members.login_in(request, "name")
  members.log_in(request, login, accounts, (_, member) => account_response(200, member))
}

data Joining is Json { code: Text, password: Password }

fn join(_: Anyone<NoLimit>, request: Request, joining: Joining) -> Response {
  password_reset.finish(
    request,
    joining.code,
    joining.password,
    accounts,
    respond: (tx, member) => {
      tx.execute("delete from {access.own_invitation(member)} where member_id = {member.id}")
      http.empty(204)
    },
  )
}

data NewPassword is Json { old_password: Password, password: Password }

fn change_password(caller: SignedIn<Text>, request: Request, new: NewPassword) -> Response {
  members.new_password(request, caller, new.old_password, new.password, accounts, (_, member) => {
    account_response(200, member)
  })
}

fn log_out(caller: SignedIn<Text>, request: Request) -> Response {
  members.log_out(request, caller, accounts)
}

data Accounts is Json { items: List<Account> }

fn list_accounts(_: Supervisor, request: Request) -> Accounts {
  parameters.allow_only(request, [])
  Accounts { items: members_sql.list().items.map(member => Account.of(member)) }
}

data Invitation is Json { name: Text, role: Role }

fn invite(supervisor: Supervisor, edit tx: Tx, invitation: Invitation) -> Response {
  // Only an admin makes a supervisor, and nobody an admin. So whoever gives a role outranks its
  // holder, as they must to send the invitation again.
  claim before members.set_role(_, _, given, _, _) {
    given == Int(Role.auditor)
      or (given == Int(Role.supervisor) and supervisor.role == Int(Role.admin))
  }

  error.check(invitation.role != :admin, "an admin can only come from the server's settings")
  if invitation.role == :supervisor and supervisor.role != Int(Role.admin) {
    fail error.forbidden("only an admin can invite a supervisor")
  }

  (code, permission, role) = (auth.new_token(), members.as_staff(supervisor), Int(invitation.role))
  member = password_reset.invite_by_hand(edit tx, invitation.name, code, permission, accounts)
  members.set_role(edit tx, member.id, role, permission, accounts)
  tx.must_change("""
    insert into {access.writable_invitations(supervisor)} (member_id, invited_by)
    values ({member.id}, {supervisor.id})
    on conflict (member_id) do update set invited_by = excluded.invited_by
    """)
  account_response(201, members.Member { ..member, role }).with_token("code", code)
}

// The admin whom ADMIN_NAME names, if there's one. They can disable and enable the other admins.
pub data NamedAdmin { id: Text? }

// A name and a role of admin never change, so this can be looked up once, as the server starts.
pub fn find_named_admin() -> NamedAdmin {
  nobody = NamedAdmin { id: none }
  name = settings.text("ADMIN_NAME") else return nobody
  member = members_sql.by_name(name) else return nobody
  if member.role == Int(Role.admin) { NamedAdmin { id: member.id } } else { nobody }
}

// `as_staff` covers only lower ranks, and so no admin. `allowed_by_app` covers everyone.
fn permission_over(id: Str, supervisor: Supervisor, named: NamedAdmin) -> members.Permission {
  // Only the named admin reaches other admins, and nobody reaches the named admin.
  claim before members.allowed_by_app() { named.id == some(supervisor.id) }
  claim if named.id == some(Text(id)) { members.allowed_by_app never called }

  if named.id == some(supervisor.id) and id != supervisor.id {
    members.allowed_by_app()
  } else {
    members.as_staff(supervisor)
  }
}

// Accounts are disabled and never removed, so that each finding keeps its author.
fn disable(supervisor: Supervisor, edit tx: Tx, id: Str) {
  permission = permission_over(id, supervisor, Given<NamedAdmin>.get())
  members.disable(edit tx, id, permission, accounts)

  // Otherwise they could come back by a code that they'd kept. Ending sessions ends a code too.
  invited = tx.execute_all<Text>(
    "delete from {access.writable_invitations(supervisor)} where invited_by = {id} returning member_id"
  )
  for member_id in invited {
    members.end_sessions(edit tx, member_id, permission, accounts)
  }
}

fn enable(supervisor: Supervisor, edit tx: Tx, id: Str) {
  members.enable(edit tx, id, permission_over(id, supervisor, Given<NamedAdmin>.get()), accounts)
}
