// Each of these runs many times, with a different crash, power loss or fault of the disk.
import tasks
import server/scenarios { Reply, TestClient }
import ../main { with_server }
import ../samples { acid, find_body, paper }
import ./steps { Cast, close, rule, seal, settle, start_contest }

with scenarios

fn post_once(client: TestClient, path: Str, body: Str) -> Reply {
  client.with_header("idempotency-key", "key").post(path, body)
}

test "whatever fails, an acknowledged find is kept and a retry doesn't seal it twice" {
  with_server(() => {
    Cast { path, ann, bo, .. } = start_contest()
    (searchers, body) = ([ann, bo], find_body(paper("A"), [acid]))
    replies = simulate(() => tasks.map_index(2, i => post_once(searchers[i], "{path}/finds", body)))
    for i, reply in replies {
      if reply.end is :status(201) {
        expect searchers[i].get("{path}/finds/{reply.text_at("id")}").status() == 200
      }

      expect post_once(searchers[i], "{path}/finds", body).status() == 201
      expect searchers[i].get("{path}/finds").int_at("finds.size") == 1
    }
  })
}

test "whatever fails, an acknowledged settlement is kept and a retry gets the same" {
  with_server(() => {
    Cast { path, eve, ann, .. } = start_contest()
    find = seal(ann, path, paper("A"), [acid])
    close(eve, path)
    expect rule(eve, find, [0]).status() == 200
    reply = simulate(() => post_once(eve, "{path}/settle", ""))
    if reply.end is :status(200) { expect ann.get(path).text_at("phase") == "settled" }

    retry = post_once(eve, "{path}/settle", "")
    expect retry.json_at("payouts.0.amount") == "300.00"
    expect ann.get("{path}/report").json_at("award") == retry.body
  })
}
