// Tests of where a search and a match agree, and where they differ, and of listing their runs.
import json
import server/scenarios { Reply, TestClient }
import ./scenes {
  define_fields, enter_run, found_in, open_facility, post_formula, post_search, refusal_in,
  with_server,
}

// `reference` is the id of north's only run.
data Center { lead: TestClient, reference: Text }

fn with_center(scene: fn(Center)) {
  with_server(() => {
    (north, south) = (open_facility("north"), open_facility("south"))
    define_fields(north, "north", [("x", "1")])
    reference = enter_run(north, "north", "ref", "x=1 1").text_at("id")
    for (label, x) in [("just", "1.0500000004"), ("over", "1.0500000006"), ("low", "0.97")] {
      expect enter_run(south, "south", label, "x={x} 1").status() == 201
    }

    expect post_formula(north, "long", "1+".repeat(499) + "1").status() == 201  // 999 steps
    scene(Center { lead: north, reference })
  })
}

// Returns the names of an object's members, as in "id label".
fn members_at(reply: Reply, path: Str) -> Text {
  json.decode<Map<Text, json.Tree>>(reply.json_at(path)).keys().join(" ")
}

test "a search rounds a share of the reference, and a match a share of the window" with scenarios {
  with_center((Center { lead, reference }) => {
    searched = post_search(lead, reference, ["x"], 0.05)
    expect found_in(searched) == "low at 0.03, just at 0.05"
    for path in ["matches.0", "matches.1"] {
      expect members_at(searched, path) == "id facility label values deviation"
    }

    body = `{"run":"#","conditions":[{"expression":"x","tolerance":0.05}]}`
    matched = lead.post("/match", body.replace("#", reference))
    expect found_in(matched) == "low at 0.6"
    expect members_at(matched, "matches.0") == "id facility label distance values shown"
  })
}

test "a search has limits on its steps and its page" with scenarios {
  with_center((Center { lead, reference }) => {
    expect post_search(lead, reference, ["long", "x"]).status() == 200
    refused = post_search(lead, reference, ["long", "x", "x"])
    expect refused.status() == 422 and refused.text_at("error") == "too_complex"
    expect not refused.contains(`"field"`)

    for (skip, limit) in [(0, 0), (0, 201), (-1, 50)] {
      expect post_search(lead, reference, ["x"], skip: skip, limit: limit).status() == 400
    }
  })
}

test "a missing run or facility is refused first, and then each expression in turn" with scenarios {
  with_center((Center { lead, reference }) => {
    expect post_search(lead, "nothing", ["x +"]).status() == 404
    body = `{"facilities":["west"],"conditions":[{"expression":"x +","target":1,"within":1}]}`
    expect lead.post("/match", body).status() == 404
    expect refusal_in(post_search(lead, reference, ["1/(x - x)", "x +"]))
      == "422 no_value in groups[0]"
  })
}

test "a list of runs has the newest first, and only a run by itself has formulas" with scenarios {
  with_center((Center { lead, .. }) => {
    path = "/facilities/south/runs?limit=2"
    first = lead.get(path)
    expect first.int_at("runs.size") == 2
    expect first.text_at("runs.0.label") == "low" and first.text_at("runs.1.label") == "over"

    last = lead.get("{path}&from={first.text_at("next")}")
    expect last.int_at("runs.size") == 1 and last.text_at("runs.0.label") == "just"
    expect not last.contains(`"next"`) and not last.contains(`"undefined"`)
    expect members_at(last, "runs.0.values") == "x"

    alone = lead.get("/runs/{last.text_at("runs.0.id")}")
    expect members_at(alone, "values") == "x long" and alone.json_at("undefined") == "[]"
  })
}
