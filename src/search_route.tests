import server/scenarios
import ./scenes {
  define_fields, enter_run, found_in, hire, open_facility, open_with_flow_fields, post_search,
  refusal_in, with_server,
}

test "a search finds other facilities' runs, whatever their units and model sizes" with scenarios {
  with_server(() => {
    (north, south) = (open_with_flow_fields(), open_facility("south"))
    air = "density=1.2 kg/m^3, viscosity=1.8e-5 Pa*s"
    metric = "speed=30.48 m/s, chord=0.3048 m, {air}"
    id = enter_run(north, "north", "reference", metric).text_at("id")
    expect enter_run(north, "north", "own", metric).status() == 201
    for (label, readings) in [
      ("at the limit", "speed=105 ft/s, chord=1 ft"),
      ("past the limit", "speed=105.001 ft/s, chord=1 ft"),
      ("half scale", "speed=200 ft/s, chord=6 in"),
      ("slower", "speed=98 ft/s, chord=12 in"),
      ("backward", "speed=-100 ft/s, chord=1 ft"),
      ("no chord", "speed=100 ft/s"),
    ] {
      expect enter_run(south, "south", label, "{readings}, {air}").status() == 201
    }

    researcher = hire(north, "north", "researcher")
    reynolds = "density*speed*chord/viscosity"
    results = post_search(researcher, id, [reynolds])
    expect found_in(results)
      == "half scale at 0, slower at 0.02, at the limit at 0.05, 1 not comparable"
    expect results.json_at("reference") == "[619353.6]"
    expect results.json_at("matches.1.values") == "[606966.528]"
    expect found_in(post_search(researcher, id, [reynolds], tolerance: 0.0))
      == "half scale at 0, 1 not comparable"

    // Every group has to match.
    expect found_in(post_search(researcher, id, [reynolds, "speed / 340 [m/s]"]))
      == "slower at 0.02, at the limit at 0.05, 1 not comparable"

    second = post_search(researcher, id, [reynolds], skip: 1, limit: 1)
    expect found_in(second) == "slower at 0.02, 1 not comparable" and second.int_at("total") == 3
    expect found_in(post_search(researcher, id, [reynolds], skip: 9)) == "1 not comparable"
  })
}

test "a search finds a run whose value is 0 too, whatever units it was entered in" with scenarios {
  with_server(() => {
    (north, south) = (open_facility("north"), open_facility("south"))
    define_fields(north, "north", [("tap", "Pa"), ("stream", "Pa"), ("yaw", "deg")])
    id = enter_run(north, "north", "a", "tap=1 bar, stream=1 bar, yaw=0 deg").text_at("id")
    mixed = "tap=10.71 psi, stream=1542.24 lbf/ft^2, yaw=180 deg"  // The two pressures are equal.
    expect enter_run(south, "south", "b", mixed).status() == 201
    for group in ["(tap - stream) / stream", "ln(tap / stream)", "sin(yaw)"] {
      expect found_in(post_search(north, id, [group])) == "b at 0"
    }
  })
}

test "a search by a small difference of large readings finds the same runs from any units"
    with scenarios {
  with_server(() => {
    (north, south) = (open_facility("north"), open_facility("south"))
    define_fields(north, "north", [("p", "Pa"), ("p0", "Pa"), ("q", "Pa")])
    a = enter_run(north, "north", "a", "p=14.6961 psi, p0=14.696 psi, q=0.001 psi")
    stream = "p0=101325 Pa, q=10 Pa"
    b = enter_run(north, "north", "b", "p=101326 Pa, {stream}")
    others = [("same", "101326"), ("edge", "101325.95"), ("beyond", "101325.949999")].map(
      ((label, p)) => enter_run(south, "south", label, "p={p} Pa, {stream}")
    )

    for (from, tolerance, expected) in [
      (a, 0.0, "same at 0"),
      (b, 0.0, "same at 0"),
      (a, 0.05, "same at 0, edge at 0.05"),
      (b, 0.05, "same at 0, edge at 0.05"),
      (others[0], 0.0, "a at 0, b at 0"),
    ] {
      results = post_search(north, from.text_at("id"), ["(p-p0)/q"], tolerance)
      expect found_in(results) == expected
    }
  })
}

test "a search that can't be made says why" with scenarios {
  with_server(() => {
    lead = open_with_flow_fields()
    id = enter_run(lead, "north", "still", "speed=0 m/s").text_at("id")
    for (group, code) in [
      ("speed", "wrong_dimension"),
      ("1 + speed", "unlike_dimensions"),
      ("air/air", "no_value"),
      ("speed/speed", "no_value"),
    ] {
      expect refusal_in(post_search(lead, id, ["1", group])) == "422 {code} in groups[1]"
    }

    long = "1+".repeat(300) + "1"
    expect post_search(lead, id, [long, long]).text_at("error") == "too_complex"
    expect post_search(lead, id, ["1.7976931348623157e308"]).status() == 200
    expect post_search(lead, "nothing", ["1"]).status() == 404
    expect lead.post("/search", `{"run":"a","groups":["1"],"tolerance":-1}`).status() == 400
  })
}
