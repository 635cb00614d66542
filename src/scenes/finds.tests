// Sealing a find, and withdrawing it.
import server/scenarios
import ../main { with_server }
import ../samples {
  acid, amount_inside, amount_outside, amount_overlapping, find_body, gum, measured, paper, stated,
}
import ./steps { Cast, seal, start_contest }

with scenarios

test "a sealed find shows how each mapping fits" {
  with_server(() => {
    Cast { path, ann, .. } = start_contest()
    find = ann.get(seal(ann, path, paper("A"), [
      acid,
      amount_inside,
      amount_overlapping,
      amount_outside,
    ]))
    for at, fit in ["stated", "inside", "overlapping", "outside"] {
      expect find.text_at("mappings.{at}.fit") == fit
    }
  })
}

test "a mapping has to suit one of the features" {
  with_server(() => {
    Cast { path, ann, .. } = start_contest()
    for (mapping, field) in [
      (stated("salt"), "feature"),
      (stated("amount"), "range"),
      (measured("acid", `"min":3,"max":4`), "range"),
      (measured("amount", `"min":3,"max":4`, "vol%"), "range"),
    ] {
      reply = ann.post("{path}/finds", find_body(paper("A"), [gum, mapping]))
      expect reply.status() == 400 and reply.text_at("field") == "mappings[1].{field}"
    }
  })
}

test "only its searcher sees or withdraws a sealed find" {
  with_server(() => {
    Cast { path, eve, ann, bo, .. } = start_contest()
    expect eve.post("{path}/finds", find_body(paper("A"), [acid])).status() == 403
    find = seal(ann, path, paper("A"), [acid])
    for other in [eve, bo] {
      expect other.get(find).status() == 404
      expect other.get("{path}/finds").int_at("finds.size") == 0
    }

    expect eve.delete(find).status() == 403 and bo.delete(find).status() == 404
    expect ann.get("{path}/finds").text_at("finds.0.document.title") == "A"
    expect ann.delete(find).status() == 204 and ann.get(find).status() == 404
  })
}
