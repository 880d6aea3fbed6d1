// Estimates and proposals, with and without a design to keep, and the queries that they take.
import json
import tasks
import server/scenarios
import ../examples { even, slotted, wool }
import ../main { with_server }
import ./helpers { add_design, design_of, refusal_in, sign_up, stock_catalog, submit, totals_in }

with scenarios

test "an estimate follows the catalog" {
  with_server(() => {
    (ayse, ann) = (stock_catalog(), sign_up("ann"))
    hall = submit(ann)
    sabine = ayse.get("/catalog/sabine").body
    expect ayse.delete("/catalog/sabine").status() == 204
    expect refusal_in(ann.get("{hall}/estimate")) == "409 not_in_catalog formula"

    expect ayse.put("/catalog/sabine", sabine.replace("0.1610", "0.163")).status() == 201
    expect ann.get("{hall}/estimate").json_at("estimate.cases.0.seconds.0") == "7.093"
  })
}

test "a proposal that's affordable meets every target" {
  with_server(() => {
    (_, ann) = (stock_catalog(), sign_up("ann"))
    proposal = ann.get("{submit(ann)}/proposal?budget=600000")
    expect proposal.json_at("before.passes") == "false"
      and proposal.json_at("after.passes") == "true"
    expect proposal.json_at("cost") == "552650.00" and proposal.json_at("is_best") == "true"
    expect proposal.json_at("panels.0")
      == `{"surface":"back wall","panel":"slotted-wood","count":7,"area":10.0800,"cost":29400.00}`
  })
}

test "a proposal on a small budget shows the targets that it still misses" {
  with_server(() => {
    (_, ann) = (stock_catalog(), sign_up("ann"))
    hall = submit(ann)
    proposal = ann.get("{hall}/proposal?budget=300000")
    expect proposal.json_at("cost") == "299900.00" and proposal.json_at("after.passes") == "false"
    expect proposal.int_at("after.misses.size") == 6
    expect proposal.int_at("after.misses.0.hz") == 125
    expect proposal.text_at("after.misses.0.problem") == "too_long"

    for query in ["", "budget=-1", "budget=0.001", "budget=lots"] {
      expect ann.get("{hall}/proposal?{query}").status() == 400
    }
  })
}

test "a budget is given once, and is at most a trillion" {
  with_server(() => {
    (_, ann) = (stock_catalog(), sign_up("ann"))
    path = "{submit(ann)}/proposal"
    proposal = ann.get("{path}?budget=1000000000000")
    expect proposal.json_at("cost") == "552650.00" and proposal.json_at("after.passes") == "true"
    for query in ["budget=1000000000000.01", "budget=1&budget=900000"] {
      expect refusal_in(ann.get("{path}?{query}")) == "400 bad_request budget"
    }
  })
}

test "a permit for no panels is accepted, and neither a proposal nor a design uses it" {
  var no_wool = examples.hall()
  no_wool.surfaces[2].panels[1].max_count = 0

  with_server(() => {
    (_, sinan) = (stock_catalog(), sign_up("sinan"))
    hall = submit(sinan)
    expect sinan.put(hall, json.encode(no_wool)).status() == 200
    proposal = sinan.get("{hall}/proposal?budget=900000")
    expect proposal.json_at("cost") == "575800.00" and proposal.json_at("after.passes") == "true"
    expect not proposal.json_at("panels").contains("wool-panel")

    refusal = sinan.put("{hall}/designs/wool", design_of([wool(1, "back wall")]))
    expect refusal_in(refusal) == "400 invalid_design panels[0]"
    expect refusal.text_at("message").contains("over_max_count")
  })
}

test "a proposal that races with a new price uses one price throughout" {
  with_server(() => {
    (ayse, ann) = (stock_catalog(), sign_up("ann"))
    path = "{submit(ann)}/proposal?budget=10000"
    dearer = ayse.get("/catalog/wool-panel").body.replace("1450", "1500")
    before = ann.get(path).body
    replies = simulate(only: [], () => tasks.map_index(3, i => {
      if i == 0 { ayse.put("/catalog/wool-panel", dearer) } else { ann.get(path) }
    }))

    after = ann.get(path).body
    expect before != after
      and replies[1..].all(reply => reply.body == before or reply.body == after)
  })
}

test "a proposal adds a second stage to a design, within one budget" {
  with_server(() => {
    (_, sinan) = (stock_catalog(), sign_up("sinan"))
    hall = submit(sinan)
    path = "{hall}/designs/stage-1"
    expect add_design(sinan, path, [slotted(60, "back wall")]) == "misses 252000.00 7"
    design = sinan.get(path)
    line = `{"surface":"back wall","panel":"slotted-wood","count":60,"area":86.4000,`
      + `"cost":252000.00,"kept":60}`

    ample = sinan.get("{hall}/proposal?keep=stage-1&budget=900000")
    expect ample.json_at("before") == design.json_at("after")
    expect ample.json_at("cost") == "567250.00" and ample.json_at("after.passes") == "true"
    expect ample.json_at("is_best") == "true" and totals_in(ample) == [60, 13, 114]
    expect ample.json_at("panels.0") == line and ample.text_at("panels.1.panel") == "wool-panel"
    for at in 1..ample.int_at("panels.size") { expect ample.int_at("panels.{at}.kept") == 0 }

    second = sinan.put("{hall}/designs/stage-2", `{"panels":` + ample.json_at("panels") + "}")
    expect second.json_at("after") == ample.json_at("after") and not second.contains("kept")

    exact = sinan.get("{hall}/proposal?keep=stage-1&budget=252000")
    expect exact.json_at("panels") == "[{line}]" and exact.json_at("is_best") == "true"
    expect exact.json_at("after") == exact.json_at("before")

    short = sinan.get("{hall}/proposal?keep=stage-1&budget=251999.99")
    expect refusal_in(short) == "409 over_budget"
    for name in ["nothing", "Stage-1", "", "a".repeat(9000)] {
      expect sinan.get("{hall}/proposal?keep={name}&budget=900000").status() == 404
    }

    expect sinan.get(path).body == design.body
  })
}

test "a proposal keeps a design's panels, though others or fewer would do better" {
  with_server(() => {
    (_, sinan) = (stock_catalog(), sign_up("sinan"))
    hall = submit(sinan)
    plain = sinan.get("{hall}/proposal?budget=600000")

    sides = [slotted(20, "left wall"), slotted(20, "right wall")]
    expect add_design(sinan, "{hall}/designs/sides", sides) == "misses 168000.00 10"
    expect add_design(sinan, "{hall}/designs/ample", even(80, 80)) == "passes 615050.00 0"
    expect add_design(sinan, "{hall}/designs/bare", []) == "misses 0.00 12"
    for (name, budget, cost, misses) in [
      ("sides", 700_000, "555500.00", 0),
      ("sides", 300_000, "299950.00", 6),
      ("ample", 700_000, "615050.00", 0),
      ("bare", 600_000, "552650.00", 0),
    ] {
      proposal = sinan.get("{hall}/proposal?keep={name}&budget={budget}")
      expect proposal.json_at("cost") == cost and proposal.int_at("after.misses.size") == misses
      expect proposal.body.count(`"kept"`) == proposal.int_at("panels.size")
    }

    expect totals_in(sinan.get("{hall}/proposal?keep=sides&budget=300000")) == [41, 63, 14]

    // The lines are in the hall's order, and not the design's.
    ample = sinan.get("{hall}/proposal?keep=ample&budget=700000")
    for at, count in [7, 117, 80, 80] {
      expect ample.int_at("panels.{at}.count") == count
        and ample.int_at("panels.{at}.kept") == count
    }

    expect sinan.get("{hall}/proposal?budget=600000").body == plain.body
    expect not plain.contains("kept")
  })
}

test "a misspelled `keep` or a rate in the query is refused, and not ignored" {
  with_server(() => {
    (_, sinan) = (stock_catalog(), sign_up("sinan"))
    hall = submit(sinan)
    _ = add_design(sinan, "{hall}/designs/stage-1", [slotted(60, "back wall")])
    path = "{hall}/proposal?budget=900000"
    expect refusal_in(sinan.get("{path}&Keep=stage-1")) == "400 unknown_name Keep"
    expect refusal_in(sinan.get("{path}&tax_percent=20&Keep=stage-1"))
      == "400 unknown_name tax_percent"
    expect refusal_in(sinan.get("{hall}/proposal?Budget=900000")) == "400 unknown_name Budget"
    expect refusal_in(sinan.get("{hall}/estimate?keep=stage-1")) == "400 unknown_name keep"

    for spelling in ["keep", "%6Beep"] {
      proposal = sinan.get("{path}&{spelling}=stage-1&")
      expect proposal.json_at("cost") == "567250.00" and proposal.json_at("after.passes") == "true"
    }

    expect sinan.get("{hall}/estimate?").status() == 200
    for other in ["/catalog", "/halls", hall, "{hall}/designs", "{hall}/designs/stage-1"] {
      expect sinan.get("{other}?Keep=stage-1").status() == 200
    }
  })
}

type QueryName = Text where it.size <= 200

test "an estimate or a proposal refuses any name that it doesn't take" (
  name: QueryName,
  has_value: Bool,
) {
  pair = name.percent_encode() + if has_value { "=1" } else { "=" }
  refusal = if name.is_empty() { "400 unknown_name" } else { "400 unknown_name {name}" }
  with_server(() => {
    ayse = stock_catalog()
    hall = submit(ayse)
    expect refusal_in(ayse.get("{hall}/estimate?{pair}")) == refusal
    if name == "budget" or name == "keep" { return }

    for query in [pair, "budget=0&{pair}", "{pair}&budget=0", "budget=0&{pair}&keep=none"] {
      expect refusal_in(ayse.get("{hall}/proposal?{query}")) == refusal
    }
  })
}
