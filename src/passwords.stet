// The routes that change a password. server/members ends the person's sessions in the same change.
import error
import json { Json }
import unicode
import server/account
import server/http { Request, Response, SignedIn }
import server/members
import server/verbs { Verbs }
import ./access
import ./state { database }

pub fn add_routes(edit router: http.Router<Text>) {
  // These hash a password, so they get a longer time limit.
  router.with(members.slow, group => {
    group.write("POST /password", change_own)
    group.write("PUT /facilities/:facility/people/:name/password", set_for_person)
  })
}

// A password that's left out is too short, so it gets `bad_password`, as it does at joining.
data OwnPassword is Json { old_password: account.Password, password: Text = "" }

fn change_own(caller: SignedIn<Text>, request: Request, given: OwnPassword) -> Response {
  own = database.members().get(caller.id) else panic("accounts are never removed")
  refuse_name(given.password, own.name)
  password = account.Password(given.password)
  members.new_password(request, caller, given.old_password, password, database, (_, member) => {
    member.to_response()
  })
}

data NewPassword is Json { password: Text = "" }

fn set_for_person(
  caller: SignedIn<Text>,
  request: Request,
  facility: Str,
  name: Str,
  body: http.Later<NewPassword>,
) -> Response {
  // Hashing is slow, so only someone who may set the password gets that far. Roles can change in
  // the meantime, so `access.set_password` asks again.
  named = database.members().by_name(name)
  _ = access.read(caller, request, state => {
    access.permit_new_password(state, caller.id, caller.role, facility, named)
  })

  password = body.read().password
  refuse_name(password, name)
  hash = members.hash_password(password, database)
  access.write(caller, request, (state, tx) => {
    access.set_password(state, edit tx, facility, name, hash)
    http.empty(204)
  })
}

// server/members makes the rest of joining's check on every new password, but this part only there.
fn refuse_name(password: Str, name: Str) {
  if unicode.name_key(password) == unicode.name_key(name) {
    fail error.new(
      400,
      "the password can't be the name that you sign in with",
      code: "bad_password",
    )
  }
}
