// The routes for the center's facilities.
import error
import json { Json }
import server/http { Created, Request, Response, Staff }
import server/verbs { Verbs }
import ./names { Description, Name }
import ./state { database, Facility }

pub fn add_routes(edit router: http.Router<Text>) { router.write("POST /facilities", create) }

data FacilityJson is Json { name: Name, description: Description = "" }

fn create(caller: Staff<Text>, request: Request, new: FacilityJson) -> Response {
  database.write(request, caller, (state, _) => {
    if state.facilities.has(new.name) { fail error.conflict("That name is taken.", code: "taken") }
    state.facilities.insert(new.name, Facility { description: new.description })
    Created(new).respond()
  })
}
