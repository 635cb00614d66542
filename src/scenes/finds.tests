// Sealing a find, and withdrawing it.
import server/scenarios
import ../main { with_server }
import ../samples {
  acid, acid_and_gum, amount_inside, amount_outside, amount_overlapping, find_body, gum, identifier,
  measured, paper, stated,
}
import ./steps { Cast, seal, start_contest }

with scenarios

test "a sealed find shows how each mapping fits" {
  with_server(() => {
    Cast { path, ann, .. } = start_contest()
    find = ann.get(seal(ann, path, paper("A"), [
      acid,
      amount_inside,
      amount_overlapping,
      amount_outside,
    ]))
    for at, fit in ["stated", "inside", "overlapping", "outside"] {
      expect find.text_at("mappings.{at}.fit") == fit
    }
  })
}

test "a mapping has to suit one of the features" {
  with_server(() => {
    Cast { path, ann, .. } = start_contest()
    for (mapping, field) in [
      (stated("salt"), "feature"),
      (stated("amount"), "range"),
      (measured("acid", `"min":3,"max":4`), "range"),
      (measured("amount", `"min":3,"max":4`, "vol%"), "range"),
    ] {
      reply = ann.post("{path}/finds", find_body(paper("A"), [gum, mapping]))
      expect reply.status() == 400 and reply.text_at("field") == "mappings[1].{field}"
    }
  })
}

test "a find has 1 to 128 mappings and up to 16 identifiers, within a request's 64 KiB" {
  identifiers = List.filled_by(17, at => identifier("other", "{at}"))
  with_server(() => {
    Cast { path, ann, .. } = start_contest(acid_and_gum)
    _ = seal(ann, path, paper("A"), List.filled(128, acid))
    _ = seal(ann, path, paper("A", identifiers[..16]), [acid])
    for (body, field) in [
      (find_body(paper("A"), []), "mappings"),
      (find_body(paper("A"), List.filled(129, acid)), "mappings"),
      (find_body(paper("A", identifiers), [acid]), "document.identifiers"),
    ] {
      refusal = ann.post("{path}/finds", body)
      expect refusal.status() == 400 and refusal.text_at("field") == field
    }

    longest = stated("acid", passage: "p".repeat(4_000))
    expect ann.post("{path}/finds", find_body(paper("A"), List.filled(17, longest))).status() == 413
  })
}

test "only its searcher sees or withdraws a sealed find" {
  with_server(() => {
    Cast { path, eve, ann, bo, .. } = start_contest()
    expect eve.post("{path}/finds", find_body(paper("A"), [acid])).status() == 403
    find = seal(ann, path, paper("A"), [acid])
    for other in [eve, bo] {
      expect other.get(find).status() == 404
      expect other.get("{path}/finds").int_at("finds.size") == 0
    }

    expect eve.delete(find).status() == 403 and bo.delete(find).status() == 404
    expect ann.get("{path}/finds").text_at("finds.0.document.title") == "A"
    expect ann.delete(find).status() == 204 and ann.get(find).status() == 404
  })
}
