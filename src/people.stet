// Who may sign in. The administrator enrolls each person with one role, and hands them a token.
import codec
import error
import json { Json }
import keys
import unicode
import server/auth
import server/http { Request, Response, Staff }
import server/verbs { Verbs }
import ./state { admin_level, database, Name, Person, Role }

pub fn add_routes(edit router: http.Router<Text>) { router.write("POST /people", enroll) }

pub fn sign_in(request: http.SignInRequest, admin_token: keys.Key) -> auth.SignIn<Text> {
  admin = auth.verify_key("ADMIN_TOKEN", request.bearer(), admin_token) catch e {
    return auth.key_unavailable(e)
  }

  if admin is not none { return auth.by_proof(admin, admin_level) }

  auth.by_hash(request.bearer(), hash => {
    (id, _) =
      database.state().people.find(it => it.token_hash, codec.hex(hash)) else return :unknown
    :found(id, 0)
  })
}

data PersonView is Json { id: Text, name: Text, role: Role }

fn view_of(id: Str, person: Person) -> PersonView {
  PersonView { id, name: person.name, role: person.role }
}

data NewPerson is Json { name: Name, role: Role }

// Only the token's hash is saved, so this response is the one time that it's shown.
fn enroll(admin: Staff<Text>, request: Request, new: NewPerson) -> Response {
  token = auth.new_token()
  person = Person { name: new.name, role: new.role, token_hash: codec.hex(token.hash) }
  response = database.write(request, admin, (state, tx) => {
    if state.people.find(it => it.name, unicode.name_key(person.name)) is not none {
      fail error.conflict("Someone with that name is already enrolled.", code: "name_taken")
    }

    id = tx.new_id()
    state.people.insert(id, person)
    http.json_of(201, view_of(id, person))
  })

  response.with_token("token", token)
}
