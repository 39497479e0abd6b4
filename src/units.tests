import server/scenarios
import ./scenes { hire, open_facility, post_conversion, with_server }

const path = "/facilities/north/units"

test "a lead defines a unit, and every facility can use it" with scenarios {
  with_server(() => {
    (north, south) = (open_facility("north"), open_facility("south"))
    knot = `{"name":"kt","factor":1852,"base":"m/h"}`
    expect hire(north, "north", "technician").post(path, knot).status() == 403
    expect south.post(path, knot).status() == 403
    expect north.post(path, knot).text_at("dimension.time") == "-1"
    expect south.post("/facilities/south/units", knot).status() == 409
    expect post_conversion(south, 100.0, "kt*min", "km").json_at("value") == "3.08666666667"
    expect south.get("/units").text_at("units.0.facility") == "north"
  })
}

test "a new temperature scale comes with a unit for differences" with scenarios {
  with_server(() => {
    lead = open_facility("north")
    romer =
      `{"name":"degRo","factor":1.9047619047619047,"offset":-14.285714285714286,"base":"degC"}`
    expect lead.post(path, romer).text_at("kind") == "temperature"
    expect post_conversion(lead, 60.0, "degRo", "degF").json_at("value") == "212"
    expect post_conversion(lead, 21.0, "delta_degRo", "delta_K").json_at("value") == "40"

    refused = post_conversion(lead, 21.0, "delta_degRo", "K")
    expect refused.status() == 422
    expect refused.body
      == json.object()
        .put("error", "temperature_mixup")
        .put("message", "`K` measures a temperature, where a temperature difference is needed.")
        .put("part", "K")
        .put("start", 0)
        .finish()
  })
}

test "a bad definition is refused" with scenarios {
  with_server(() => {
    lead = open_facility("north")
    for (body, status) in [
      (`{"name":"ft","factor":0.3,"base":"m"}`, 409),
      (`{"name":"delta_K","base":"K"}`, 409),
      (`{"name":"x","factor":0,"base":"m"}`, 400),
      (`{"name":"x","factor":1e308,"base":"km"}`, 422),
      (`{"name":"x","base":"x"}`, 422),
      (`{"name":"x","offset":14.7,"base":"psi"}`, 422),
      (`{"name":"x","offset":32,"base":"delta_degF"}`, 422),
    ] {
      expect lead.post(path, body).status() == status
    }

    expect lead.get("/units").int_at("units.size") == 0
  })
}
