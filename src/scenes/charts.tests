// The claim chart.
import tasks
import server/scenarios { anonymous }
import ../main { with_server }
import ../samples { acid, amount_inside, amount_overlapping, gum, paper, stated, tied_descaler }
import ./steps {
  Cast, amounts_that_miss, by, cell_statuses, log_in, restart, rule, settle, sign_up, start_contest,
  start_review, two_kettles_and_vinegar, vinegar_and_lemonade,
}

with scenarios

test "the chart is of the first covering set, and shows what's detached" {
  with_server(() => {
    review = vinegar_and_lemonade()
    chart = review.chart()
    expect chart.json_at("documents") == "[0,1]" and chart.json_at("is_final") == "false"
    expect cell_statuses(chart)
      == ["acid: missing covered", "amount: detached missing", "gum: covered missing"]
    expect chart.json_at("uncovered") == `["amount"]` and chart.json_at("covers_claim") == "false"

    find = review.eve.get(review.finds[0])
    expect chart.json_at("rows.1.cells.0.quote")
      == `{"passage":"see table","range":`
        + find.json_at("mappings.0.range")
        + `,"fit":"inside","find":`
        + find.json_at("id")
        + `,"searcher":"ann","citation":`
        + paper("Vinegar", [])
        + "}"
  })
}

test "a chart has the documents that were asked for, in that order" {
  with_server(() => {
    chart = amounts_that_miss().chart("?documents=2,0,1")
    expect chart.json_at("documents") == "[2,0,1]"
    expect cell_statuses(chart)[1] == "amount: detached overlapped outside"
    for column, fit in ["overlapping", "overlapping", "outside"] {
      expect chart.text_at("rows.1.cells.{column}.quote.fit") == fit
    }
  })
}

test "a chart covers only what its own documents do, and they have to be the report's" {
  with_server(() => {
    review = vinegar_and_lemonade()
    expect review.chart("?documents=1").json_at("uncovered") == `["amount","gum"]`
    expect review.chart("?documents=0%2C1").body == review.chart().body
    for wrong in ["0,0", "2", "-1", "x", "", "%ff", "0&documents=1"] {
      expect review.chart("?documents={wrong}").status() == 400
    }
  })
}

test "a chart quotes the best fit in the earliest edition that counts, as ruled" {
  pages = [1, 2, 3].map(page => stated("acid", "p. {page}"))
  with_server(() => {
    review = start_review(tied_descaler, [
      by("ann", paper("Kettle"), pages + [amount_overlapping]),
      by("bo", paper("Kettle", published: "2012-01-01"), [acid, amount_inside]),
      by("cy", paper("Kettle", published: "2020-06-01"), [acid, gum]),
    ])

    expect rule(review.eve, review.finds[0], [3, 2, 1]).status() == 200
    (of_acid, of_amount) = ("rows.0.cells.0.quote", "rows.1.cells.0.quote")
    first = review.chart()
    expect cell_statuses(first) == ["acid: covered", "amount: covered", "gum: missing"]
    expect first.text_at("{of_acid}.searcher") == "ann"
      and first.text_at("{of_acid}.location") == "p. 2"
    expect first.text_at("{of_amount}.searcher") == "bo"
    expect first.text_at("{of_amount}.citation.published") == "2012-01-01"
    expect first.json_at("rows.2.cells.0") == `{"status":"missing"}`

    redated = paper("Kettle", published: "2010-01-01")
    expect rule(review.eve, review.finds[1], [0, 1], document: redated).status() == 200
    draft = review.chart()
    for quote in [of_acid, of_amount] {
      expect review.finds[1].ends_with(draft.text_at("{quote}.find"))
      expect draft.text_at("{quote}.citation.published") == "2010-01-01"
    }

    _ = settle(review.eve, review.path)
    restart()
    cy = log_in("cy")
    expect cy.get("{review.path}/chart").body
      == draft.body.replace(`"is_final":false`, `"is_final":true`)
  })
}

test "a chart that races a ruling and the settling is all from one moment" {
  with_server(() => {
    review = two_kettles_and_vinegar()
    before = review.chart().body
    replies = simulate(only: [], () => tasks.map_index(3, i => match i {
      0 => rule(
        review.eve,
        review.finds[1],
        [0],
        document: paper("Kettle", published: "2020-06-01"),
      )
      1 => review.chart()
      else => review.eve.post("{review.path}/settle", "")
    }))

    final = review.chart()
    expect final.json_at("covers_claim") == "{replies[0].status() == 409}"
    expect [before, final.body.replace(`"is_final":true`, `"is_final":false`), final.body].has(
      replies[1].body
    )
  })
}

test "a chart is refused just as the report is, whatever it asks for" {
  with_server(() => {
    Cast { path, eve, ann, .. } = start_contest(tied_descaler)
    sid = sign_up("sid")
    for (client, status) in [(eve, 409), (ann, 409), (sid, 404), (anonymous(), 401)] {
      for query in ["", "?documents=0", "?documents=", "?documents=x", "?documents=0&documents=1"] {
        refusal = client.get("{path}/chart{query}")
        expect refusal.status() == status and refusal.body == client.get("{path}/report").body
      }
    }

    for step in ["close", "settle"] {
      expect eve.post("{path}/{step}", "").status() == 200
      expect sid.get("{path}/chart").status() == 404 and ann.get("{path}/chart").status() == 200
    }
  })
}

test "with no finds, a chart has no documents and covers nothing" {
  with_server(() => {
    expect start_review(tied_descaler, []).chart().body
      == `{"is_final":false,"documents":[],"rows":[{"feature":"acid","cells":[]},`
        + `{"feature":"amount","cells":[]},{"feature":"gum","cells":[]}],`
        + `"uncovered":["acid","amount","gum"],"covers_claim":false}`
  })
}
