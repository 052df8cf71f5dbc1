// Who may sign in. The administrator enrolls each person with one role, and hands them a token.
import codec
import error
import json { Json }
import keys
import server/auth
import server/http { Request, Response, SignedIn, Staff }
import server/verbs { Verbs }
import ./names { name_as_read }
import ./paging { Page, Wanted }
import ./state { admin_level, NewName, Person, Role }
import ./storage { database, write_board }

pub fn add_routes(edit router: http.Router<Text>) {
  router.read("GET /me", show_self)
  router.read("GET /people", list)
  router.write("POST /people", enroll)
  router.write("DELETE /people/:id", revoke)
}

pub fn sign_in(request: http.SignInRequest, admin_token: keys.Key) -> auth.SignIn<Text> {
  admin = auth.verify_key("ADMIN_TOKEN", request.bearer(), admin_token) catch e {
    return auth.key_unavailable(e)
  }

  if admin is not none { return auth.by_proof(admin, admin_level) }

  auth.by_hash(request.bearer(), hash => {
    (id, _) =
      database.state().people.find(it => it.token_hash, codec.hex(hash)) else return :unknown
    :found(id, 0)
  })
}

data PersonView is Json { id: Text, name: Text, role: Role, revoked: Bool }

fn view_of(id: Str, person: Person) -> PersonView {
  PersonView { id, name: person.name, role: person.role, revoked: person.is_revoked }
}

fn show_self(caller: SignedIn<Text>) -> PersonView {
  view_of(caller.id, error.found(database.state().people.get(caller.id)))
}

fn list(_: Staff<Text>, request: Request, wanted: Wanted) -> Page<PersonView> {
  database.read(request, state => {
    wanted.page_of(state.people.all(), (id, person) => view_of(id, person))
  })
}

data NewPerson is Json { name: NewName, role: Role }

// Only the token's hash is saved, so this response is the one time that it's shown.
fn enroll(admin: Staff<Text>, request: Request, new: NewPerson) -> Response {
  token = auth.new_token()
  person = Person { name: new.name, role: new.role, token_hash: codec.hex(token.hash) }
  response = write_board(request, admin, (state, tx) => {
    if state.people.count_by(it => it.name_as_read, name_as_read(person.name)) > 0 {
      fail error.conflict("Someone with that name is already enrolled.", code: "name_taken")
    }

    id = tx.new_id()
    state.people.insert(id, person)
    http.json_of(201, view_of(id, person))
  })

  response.with_token("token", token)
}

// There's no way to give a person a new token, since whoever did that could remove their locks.
fn revoke(admin: Staff<Text>, request: Request, id: Str) -> Response {
  write_board(request, admin, (state, tx) => {
    tx.allow_when_full()
    if not state.people.update(id, person => { person.is_revoked = true }) {
      fail error.not_found()
    }

    http.empty(204)
  })
}
