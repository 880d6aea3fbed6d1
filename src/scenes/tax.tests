// A hall's tax rate, and what it adds to a design or a proposal.
import json
import tasks
import server/scenarios { power_loss, Reply, start, stored_rows }
import ../design { Line }
import ../examples { bass, even, slotted, wool }
import ../layout { Placement }
import ../main { with_server }
import ../units { Money }
import ./helpers {
  design_of, even_when_saved, refusal_in, sign_up, standing, stock_catalog, submit,
  submit_with_even, taxed_at, totals_in, try_to_save,
}

with scenarios

test "a revision adds, changes or removes a hall's tax rate, and leaves its estimate alone" {
  with_server(() => {
    (_, sinan) = (stock_catalog(), sign_up("sinan"))
    hall = submit(sinan)
    (untaxed, estimate) = (sinan.get(hall).body, sinan.get("{hall}/estimate").body)
    expect not untaxed.contains("tax")

    for removal in [examples.hall_json, taxed_at("null")] {
      for (sent, shown) in [("20", "20.00"), ("0", "0.00"), ("100", "100.00"), ("8.25", "8.25")] {
        expect sinan.put(hall, taxed_at(sent)).status() == 200
        expect sinan.get(hall).json_at("tax_percent") == shown
        expect sinan.get("{hall}/estimate").body == estimate
      }

      expect sinan.put(hall, removal).status() == 200 and sinan.get(hall).body == untaxed
    }
  })
}

test "a tax rate is from 0 to 100 with at most two places, or nothing is saved" {
  with_server(() => {
    (_, sinan) = (stock_catalog(), sign_up("sinan"))
    hall = submit(sinan, taxed_at("10"))
    for percent in ["-1", "-0.01", "100.01", "8.255", "1e30", `"twenty"`, "true"] {
      for reply in try_to_save(sinan, hall, taxed_at(percent)) {
        expect refusal_in(reply) == "400 bad_request tax_percent"
      }
    }

    expect stored_rows("halls").size == 1 and sinan.get(hall).json_at("tax_percent") == "10.00"
  })
}

fn tax_and_cost(reply: Reply) -> Text { "{reply.json_at("tax")} {reply.json_at("cost")}" }

const taxed_even_when_saved = `{"cost":663180.00,"status":"passes"}`

test "a design is read at the current rate, and remembers the tax from when it was saved" {
  with_server(() => {
    (_, sinan) = (stock_catalog(), sign_up("sinan"))
    hall = submit_with_even(sinan)
    path = "{hall}/designs/even"
    untaxed = sinan.get(path)
    expect standing(untaxed) == "passes 552650.00 0" and not untaxed.body.contains("tax")

    expect sinan.put(hall, taxed_at("20")).status() == 200
    taxed = sinan.get(path)
    expect taxed.text_at("status") == "passes" and tax_and_cost(taxed) == "110530.00 663180.00"
    for at, cost in [176_800, 176_800, 169_650, 29_400] {
      expect taxed.json_at("panels.{at}.cost") == "{cost}.00"
    }

    expect taxed.json_at("after") == untaxed.json_at("after")
    expect taxed.json_at("when_saved") == even_when_saved
    expect sinan.get("{hall}/designs").json_at("items.0")
      == `{"name":"even","status":"passes","cost":663180.00,"when_saved":` + even_when_saved + "}"

    again = sinan.put(path, design_of(even(68, 68)))
    expect again.status() == 200 and again.json_at("when_saved") == taxed_even_when_saved

    expect sinan.put(hall, examples.hall_json).status() == 200
    expect sinan.get(path).body == untaxed.body.replace(even_when_saved, taxed_even_when_saved)
  })
}

test "a design's tax is rounded once, and is shown even if it's 0" {
  cases: List<(Text, List<Line>, Text)> = [
    ("20", [], "0.00 0.00"),
    ("8.25", [wool(1, "back wall")], "119.63 1569.63"),
    ("100", even(68, 68), "552650.00 1105300.00"),
    ("0", even(68, 68), "0.00 552650.00"),
  ]

  with_server(() => {
    (ayse, sinan) = (stock_catalog(), sign_up("sinan"))
    hall = submit(sinan)
    for (percent, lines, expected) in cases {
      _ = sinan.put(hall, taxed_at(percent))
      expect tax_and_cost(sinan.put("{hall}/designs/one", design_of(lines))) == expected
    }

    _ = sinan.put(hall, taxed_at("10"))
    entry = ayse.get("/catalog/bass-panel").body
    _ = ayse.put("/catalog/bass-panel", entry.replace("2600.00", "2600.05"))
    pair = design_of([bass(1, "left wall"), bass(1, "right wall")])
    expect tax_and_cost(sinan.put("{hall}/designs/pair", pair)) == "520.01 5720.11"
  })
}

test "a broken design has no tax, and a hall's rate outlasts a crash" {
  with_server(() => {
    (_, sinan) = (stock_catalog(), sign_up("sinan"))
    hall = submit_with_even(sinan)
    var revised = examples.hall()
    revised.tax_percent = 20
    revised.surfaces[6].protected = true
    expect sinan.put(hall, json.encode(revised)).status() == 200
    broken = sinan.get("{hall}/designs/even")
    expect broken.text_at("status") == "broken" and not broken.body.contains("tax")
    expect broken.json_at("when_saved") == even_when_saved and broken.body.count(`"cost"`) == 1

    revised.surfaces[6].protected = false
    expect sinan.put(hall, json.encode(revised)).status() == 200
    power_loss()
    start([])
    expect sinan.get(hall).json_at("tax_percent") == "20.00"
    expect tax_and_cost(sinan.get("{hall}/designs/even")) == "110530.00 663180.00"
  })
}

test "a proposal's cost includes the tax on all of its panels, at its own hall's rate" {
  with_server(() => {
    (_, sinan) = (stock_catalog(), sign_up("sinan"))
    hall = submit(sinan)
    _ = sinan.put(hall, taxed_at("20"))
    whole = sinan.get("{hall}/proposal?budget=900000")
    expect whole.json_at("after.passes") == "true" and whole.json_at("is_best") == "true"
    expect totals_in(whole) == [7, 117, 136] and tax_and_cost(whole) == "110530.00 663180.00"

    stage = sinan.put("{hall}/designs/stage-1", design_of([slotted(60, "back wall")]))
    expect stage.status() == 201 and stage.text_at("status") == "misses"
    expect tax_and_cost(stage) == "50400.00 302400.00"
    staged = sinan.get("{hall}/proposal?budget=900000&keep=stage-1")
    expect staged.json_at("after.passes") == "true"
    expect tax_and_cost(staged) == "113450.00 680700.00"
    for (proposal, net) in [(whole, 552_650), (staged, 567_250)] {
      lines = json.decode<List<Placement>>(proposal.json_at("panels"))
      expect lines.sum(line => line.cost) == Money(net)
    }

    untaxed = sinan.get("{submit(sinan)}/proposal?budget=900000")
    expect untaxed.json_at("cost") == "552650.00" and not untaxed.body.contains("tax")

    _ = sinan.put(hall, taxed_at("0"))
    expect tax_and_cost(sinan.get("{hall}/proposal?budget=900000")) == "0.00 552650.00"
  })
}

test "a budget has to cover the tax, on a kept design too" {
  with_server(() => {
    (_, sinan) = (stock_catalog(), sign_up("sinan"))
    hall = submit_with_even(sinan)
    _ = sinan.put(hall, taxed_at("20"))
    for keep in ["", "&keep=even"] {
      exact = sinan.get("{hall}/proposal?budget=663180{keep}")
      expect exact.json_at("after.passes") == "true" and exact.json_at("cost") == "663180.00"
    }

    too_little: List<Money> = [0, 552_650, 600_000, 663_179.99]
    for budget in too_little {
      path = "{hall}/proposal?budget={budget}"
      short = sinan.get(path)
      expect short.json_at("after.passes") == "false" and short.json_at("is_best") == "true"
      expect json.decode<Money>(short.json_at("cost")) <= budget
      expect refusal_in(sinan.get("{path}&keep=even")) == "409 over_budget"
    }
  })
}

test "a proposal or a design that races with a new rate uses one rate throughout" {
  with_server(() => {
    (_, ann) = (stock_catalog(), sign_up("ann"))
    hall = submit(ann)
    path = "{hall}/proposal?budget=10000"
    before = ann.get(path).body
    replies = simulate(only: [], () => tasks.map_index(3, i => match i {
      0 => ann.put(hall, taxed_at("20"))
      1 => ann.get(path)
      else => ann.put("{hall}/designs/even", design_of(even(68, 68)))
    }))

    after = ann.get(path).body
    expect before != after and (replies[1].body == before or replies[1].body == after)

    cost = if replies[2].body.contains("tax") { "663180.00" } else { "552650.00" }
    expect replies[2].json_at("cost") == cost and replies[2].json_at("when_saved.cost") == cost
  })
}
