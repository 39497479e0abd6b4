import server/scenarios
import ./scenes { hire, open_facility, with_server }

const fields = "/facilities/north/fields"

test "a lead defines a field, whose unit says what it measures" with scenarios {
  with_server(() => {
    (north, south) = (open_facility("north"), open_facility("south"))
    viscosity = `{"name":"viscosity","unit":"Pa*s"}`
    expect hire(north, "north", "researcher").post(fields, viscosity).status() == 403
    expect north.post(fields, viscosity).json_at("dimension")
      == `{"length":"-1","mass":"1","time":"-1","temperature":"0"}`
    expect south.post("/facilities/south/fields", viscosity).status() == 409

    expect north.post(fields, `{"name":"air","unit":"degF"}`).text_at("kind") == "temperature"
    expect north.post(fields, `{"name":"rise","unit":"delta_degF"}`).text_at("kind")
      == "temperature_difference"
    expect north.post(fields, `{"name":"span","unit":"cubit"}`).text_at("part") == "cubit"

    first = south.get("/fields?limit=2")
    expect first.text_at("fields.0.name") == "air" and first.int_at("fields.size") == 2
    expect south.get("/fields?from={first.text_at("next")}").text_at("fields.0.name") == "viscosity"
  })
}
