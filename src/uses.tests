import json
import tasks
import server/scenarios
import ./scenes { define_fields, enter_run, hire, open_facility, post_formula, with_server }

const units = "/facilities/north/units"

test "a definition can be deleted only by its facility's lead, and then defined again"
    with scenarios {
  with_server(() => {
    (north, south) = (open_facility("north"), open_facility("south"))
    expect north.post(units, `{"name":"yd","factor":2,"base":"ft"}`).status() == 201
    define_fields(north, "north", [("span", "m")])
    expect post_formula(north, "two", "2").status() == 201
    for path in ["/units/ft", "/fields/two", "/formulas/span"] {
      expect north.delete(path).status() == 404
    }

    technician = hire(north, "north", "technician")
    for path in ["/units/yd", "/fields/span", "/formulas/two"] {
      expect south.delete(path).status() == 403 and technician.delete(path).status() == 403
      expect north.delete(path).status() == 204 and north.delete(path).status() == 404
    }

    expect north.post(units, `{"name":"yd","factor":3,"base":"ft"}`).status() == 201
  })
}

test "a definition stays for as long as anything names it" with scenarios {
  with_server(() => {
    (north, south) = (open_facility("north"), open_facility("south"))
    for (name, base) in [
      ("a", "K"),
      ("b", "K"),
      ("c", "K"),
      ("d", "K"),
      ("e", "K"),
      ("on_a", "a"),
    ] {
      expect north.post(units, json.object().put("name", name).put("base", base).finish()).status()
        == 201
    }

    define_fields(north, "north", [("in_b", "m/delta_b"), ("air", "K"), ("wall", "K")])
    expect post_formula(north, "inner", "abs(wall - 1 [c])", "delta_d").status() == 201
    expect post_formula(north, "outer", "-inner").status() == 201
    id = enter_run(south, "south", "a", "air=1 e").text_at("id")

    used = [
      "/formulas/inner", "/fields/air", "/fields/wall", "/units/a", "/units/b", "/units/c",
      "/units/d", "/units/e",
    ]
    for path in used { expect north.delete(path).text_at("error") == "in_use" }

    expect south.delete("/runs/{id}").status() == 204
    for path in ["/units/on_a", "/fields/in_b", "/formulas/outer"] {
      expect north.delete(path).status() == 204
    }

    for path in used { expect north.delete(path).status() == 204 }
  })
}

test "when a field is deleted as a run is entered, only one of them happens" with scenarios {
  with_server(() => {
    (north, south) = (open_facility("north"), open_facility("south"))
    define_fields(north, "north", [("span", "m")])
    statuses = simulate(only: [], () => tasks.map_index(2, i => {
      if i == 0 {
        north.delete("/fields/span").status()
      } else {
        enter_run(south, "south", "a", "span=1 m").status()
      }
    }))

    expect statuses == [204, 422] or statuses == [409, 201]
  })
}
