// Ranges that are in another unit than their feature's, or have just one end.
import server/scenarios { TestClient }
import ../main { with_server }
import ../ranges { Range }
import ../samples {
  ContestBody, acid, amount_inside, amount_overlapping, feature, find_body, low_iron_descaler,
  measured, paper, pure_salt, range_json, range_of,
}
import ../schedule { Phase }
import ./steps {
  Cast, by, cell_statuses, close, log_in, range_at, restart, rule, seal, settle, start_contest,
  start_review,
}

with scenarios

// Units

test "a range is shown as it was sent, and in its feature's unit too" {
  with_server(() => {
    Cast { path, ann, .. } = start_contest(low_iron_descaler)
    for (name, ends, unit, fit, converted) in [
      ("amount", `"min":20,"max":50`, "g/kg", "inside", `"min":2,"max":5`),
      ("amount", `"min":40,"max":90`, "g/kg", "overlapping", `"min":4,"max":9`),
      ("amount", `"min":60000,"max":80000`, "mg/kg", "outside", `"min":6,"max":8`),
      ("amount", `"above":50`, "g/kg", "outside", `"above":5`),
      ("amount", `"min":30000000,"max":50000001`, "ppb", "overlapping", `"min":3,"max":5.000001`),
      ("iron", `"min":0.001,"max":0.002`, "wt%", "inside", `"min":10,"max":20`),
      ("iron", `"min":0.004,"max":0.006`, "wt%", "overlapping", `"min":40,"max":60`),
      ("iron", `"below":20500`, "ppb", "inside", `"below":20.5`),
      ("iron", `"min":10,"max":20`, "mg/kg", "inside", `"min":10,"max":20`),
    ] {
      find = ann.get(seal(ann, path, paper("One"), [measured(name, ends, unit)]))
      claimed_unit = if name == "iron" { "ppm" } else { "wt%" }
      expect range_at(find, "mappings.0.range") == range_of(ends, unit)
      expect range_at(find, "mappings.0.converted") == range_of(converted, claimed_unit)
      expect find.text_at("mappings.0.fit") == fit
    }

    own = measured("iron", `"min":10,"max":20`, "ppm")
    expect ann.get(seal(ann, path, paper("One"), [own])).json_at("mappings.0")
      == `{"feature":"iron","passage":"see table",`
        + `"range":{"unit":"ppm","min":10.000000,"max":20.000000},"fit":"inside"}`
  })
}

test "an amount in another unit covers, overlaps and is detached like any other" {
  with_server(() => {
    review = start_review(low_iron_descaler, [
      by("ann", paper("One"), [acid, amount_inside]),
      by("bo", paper("Two"), [acid, measured("amount", `"min":40,"max":90`, "g/kg")]),
      by("cy", paper("Three"), [measured("amount", `"min":30000,"max":40000`, "ppm")]),
    ])

    expect review.report().json_at("features.1")
      == `{"name":"amount","covered_by":[0],"overlapped_by":[1],"detached_in":[2]}`
    expect review.award() == "250.00 150.00 0.00 200.00"
  })
}

test "an amount in ppm earns, and is quoted with its conversion after a restart" {
  with_server(() => {
    in_ppm = measured("amount", `"min":30000,"max":40000`, "ppm")
    review = start_review(low_iron_descaler, [by("ann", paper("One"), [acid, in_ppm])])
    find = review.eve.get(review.finds[0])
    expect review.award() == "400.00 0.00 0.00 200.00"
    _ = settle(review.eve, review.path)

    restart()
    chart = review.chart()
    expect chart.text_at("rows.1.cells.0.status") == "covered"
    for (reply, at) in [(find, "mappings.1"), (chart, "rows.1.cells.0.quote")] {
      expect range_at(reply, "{at}.range") == Range { unit: "ppm", min: 30_000, max: 40_000 }
      expect range_at(reply, "{at}.converted") == Range { unit: "wt%", min: 3, max: 4 }
      expect reply.text_at("{at}.fit") == "inside"
    }
  })
}

test "a later edition's better amount is quoted, whatever its unit" {
  with_server(() => {
    review = start_review(low_iron_descaler, [
      by("ann", paper("Kettle"), [acid, amount_overlapping]),
      by("bo", paper("Kettle", published: "2012-01-01"), [
        measured("amount", `"min":25,"max":35`, "g/kg"),
      ]),
    ])

    (chart, quote) = (review.chart(), "rows.1.cells.0.quote")
    expect review.documents() == `["ann","bo"] in [[0]]`
    expect chart.text_at("{quote}.searcher") == "bo"
    expect range_at(chart, "{quote}.converted") == Range { unit: "wt%", min: 2.5, max: 3.5 }
    expect review.award() == "250.00 150.00 0.00 200.00"
  })
}

test "an amount that sticks out by one ppb never covers its feature" {
  with_server(() => {
    barely_out = measured("amount", `"min":30000000,"max":50000001`, "ppb")
    review = start_review(low_iron_descaler, [by("ann", paper("One"), [acid, barely_out])])
    expect cell_statuses(review.chart())[1] == "amount: overlapped"
    expect review.chart().json_at("rows.1.cells.0.quote.converted.max") == "5.000001"
    expect review.award() == "300.00 0.00 0.00 300.00"
  })
}

test "a range that doesn't convert is refused, and its find isn't stored" {
  heat = feature("heat", range_json(`"min":20,"max":60`, "°C"))
  body = ContestBody { features: low_iron_descaler.features + [heat] }
  with_server(() => {
    Cast { path, ann, .. } = start_contest(body)
    for mapping in [
      measured("amount", `"min":3,"max":4`, "vol%"),
      measured("amount", `"min":3,"max":4`, "mg/L"),
      measured("amount", `"min":3,"max":4`, "PPM"),
      measured("iron", `"min":200000000`, "wt%"),
      measured("heat", `"min":30,"max":40`, "K"),
      measured("heat", `"min":30,"max":40`, "ppm"),
    ] {
      reply = ann.post("{path}/finds", find_body(paper("One"), [acid, mapping]))
      expect reply.status() == 400 and reply.text_at("field") == "mappings[1].range"
    }

    expect ann.get("{path}/finds").int_at("finds.size") == 0
    find = seal(ann, path, paper("One"), [measured("heat", `"min":30,"max":40`, "°C")])
    expect ann.get(find).text_at("mappings.0.fit") == "inside"
  })
}

// Amounts with one end

// Checks a contest for the pure salt, whose one find is Ann's "below 20 ppm" and "at least 99 wt%".
fn expect_salt(eve: TestClient, path: Str, is_covered: Bool) {
  (fit, status, paid, unawarded) = if is_covered {
    ("inside", "covered", "600.00", "0.00")
  } else {
    ("overlapping", "overlapped", "300.00", "300.00")
  }

  (finds, chart) = (eve.get("{path}/finds"), eve.get("{path}/chart?documents=0"))
  for at, sent in [Range { unit: "ppm", below: 20 }, Range { unit: "wt%", min: 99 }] {
    expect chart.text_at("rows.{at}.cells.0.status") == status
    for (reply, shown) in [(finds, "finds.0.mappings.{at}"), (chart, "rows.{at}.cells.0.quote")] {
      expect reply.text_at("{shown}.fit") == fit and range_at(reply, "{shown}.range") == sent
    }
  }

  report = eve.get("{path}/report")
  expect report.json_at("covers_claim") == "{is_covered}"
  expect report.json_at("award.payouts.0.amount") == paid
  expect report.json_at("award.unawarded") == unawarded
}

test "below 20 ppm covers 0 to 50 ppm, and at least 99 wt% covers 90 to 100 wt%" {
  mappings = [measured("iron", `"below":20`, "ppm"), measured("purity", `"min":99`, "wt%")]
  with_server(() => {
    review = start_review(pure_salt, [by("ann", paper("One"), mappings)])
    expect_salt(review.eve, review.path, is_covered: true)
    _ = settle(review.eve, review.path)
    restart()
    expect_salt(review.eve, review.path, is_covered: true)
  })
}

test "an amount with one end is sealed with its fit, and gains no end by converting" {
  with_server(() => {
    Cast { path, ann, .. } = start_contest(pure_salt)
    in_percent = ann.get(seal(ann, path, paper("One"), [measured("iron", `"below":0.002`, "wt%")]))
    expect in_percent.text_at("mappings.0.fit") == "inside"
    expect range_at(in_percent, "mappings.0.converted") == Range { unit: "ppm", below: 20 }

    for (name, ends, unit, fit) in [
      ("iron", `"below":60`, "ppm", "overlapping"),
      ("iron", `"min":10`, "ppm", "overlapping"),
      ("iron", `"below":0`, "ppm", "outside"),
      ("purity", `"min":995`, "g/kg", "inside"),
      ("purity", `"min":100`, "wt%", "inside"),
      ("purity", `"min":85`, "wt%", "overlapping"),
      ("purity", `"min":99,"max":101`, "wt%", "overlapping"),
      ("purity", `"above":100`, "wt%", "outside"),
    ] {
      sealed = ann.post("{path}/finds", find_body(paper("One"), [measured(name, ends, unit)]))
      expect sealed.text_at("mappings.0.fit") == fit
    }
  })
}

// The log of the last release that gave an amount's missing end no limit. It has the pure salt's
// contest three times: open with its find sealed, closed with it ruled on, and settled.
const three_contests: [u8] = embed "three_contests.state"

test "a contest that an earlier release closed keeps its fits, and one that it left open doesn't" {
  with_server(files: [("data/state.1", three_contests)], () => {
    (eve, ann) = (log_in("eve"), log_in("ann"))
    contests = eve.get("/contests")
    for at, phase in Phase.all {
      expect contests.text_at("contests.{at}.phase") == phase.name
      path = "/contests/{contests.text_at("contests.{at}.id")}"
      find = "{path}/finds/{ann.get("{path}/finds").text_at("finds.0.id")}"
      is_covered = phase is :open
      expect (ann.get(find).text_at("mappings.0.fit") == "inside") == is_covered
      if phase is not :open { expect_salt(eve, path, is_covered) }

      close(eve, path)
      if phase is not :settled {
        expect rule(eve, find, [0, 1]).status() == 200
        expect_salt(eve, path, is_covered)
        _ = settle(eve, path)
      }

      restart()
      expect_salt(eve, path, is_covered)
    }
  })
}
