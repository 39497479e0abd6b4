// The routes for the center's facilities, and the people who work at them.
import error
import json { Json }
import server/http { Created, Request, Response, SignedIn, Staff }
import server/verbs { Verbs }
import ./access { Role }
import ./names { Description, Name }
import ./state { database, Facility }

pub fn add_routes(edit router: http.Router<Text>) {
  router.write("POST /facilities", create)
  router.read("GET /facilities", list)
  router.read("GET /facilities/:facility/people", list_people)
  router.write("PUT /facilities/:facility/people/:name", appoint)
  router.write("DELETE /facilities/:facility/people/:name", dismiss)
}

data NewFacility is Json { name: Name, description: Description = "" }
data FacilityJson is Json { name: Text, description: Text }
data Facilities is Json { facilities: List<FacilityJson> }

fn create(caller: Staff<Text>, request: Request, new: NewFacility) -> Response {
  access.write(caller, request, (state, _) => {
    if state.facilities.has(new.name) { fail names.taken() }
    state.facilities.insert(new.name, Facility { description: new.description })
    Created(new).respond()
  })
}

fn list(caller: SignedIn<Text>, request: Request) -> Facilities {
  access.read(caller, request, state => {
    rows = state.facilities.all().to_list()
    Facilities {
      facilities: rows.map(((name, row)) => FacilityJson { name, description: row.description }),
    }
  })
}

data Person is Json { name: Text, role: Role }
data People is Json { people: List<Person> }

fn list_people(caller: SignedIn<Text>, request: Request, facility: Str) -> People {
  roles = access.read(caller, request, state => {
    if not state.facilities.has(facility) { fail error.not_found() }
    state.roles.all_with_key(it => it.facility, facility).to_list()
  })

  accounts = database.members()
  people = roles.map((((member, _), role)) => {
    account = accounts.get(member) else panic("accounts are never removed")
    Person { name: account.name, role }
  })

  People { people }
}

data Appointment is Json { role: Role }

fn appoint(
  caller: SignedIn<Text>,
  request: Request,
  facility: Str,
  name: Str,
  appointment: Appointment,
) -> Response {
  access.write(caller, request, (state, tx) => {
    access.permit(state, tx, facility, :manage_people)
    member = error.found(tx.members.by_name(name))
    state.roles.put((member.id, facility), appointment.role)
    http.json_of(200, Person { name: member.name, role: appointment.role })
  })
}

fn dismiss(caller: SignedIn<Text>, request: Request, facility: Str, name: Str) -> Response {
  access.write(caller, request, (state, tx) => {
    access.permit(state, tx, facility, :manage_people)
    member = error.found(tx.members.by_name(name))
    if not state.roles.has((member.id, facility)) { fail error.not_found() }
    state.roles.remove((member.id, facility))
    tx.withhold_stored_responses(member.id)
    http.empty(204)
  })
}
