// What a member may not learn, even from a refusal or an id.
import server/scenarios { anonymous, move_clock, wait }
import server/two_worlds
import ../main { with_server }
import ../samples { acid, find_body, paper }
import ./steps { Cast, close, rule, seal, settle, sign_up, start_contest }

with scenarios

// This runs in two worlds, and Ann seals a find in only one. Then the others try every route, and
// the test fails if they're sent anything different.
test "nobody else can tell that Ann has sealed a find" {
  set_time_limit(5m)
  two_worlds.run(with_server, worlds => {
    Cast { path, eve, ann, bo, .. } = start_contest()
    sealed = worlds.secretly(
      owner: ann,
      outsiders: [eve, bo, anonymous()],
      () => ann.post("{path}/finds", find_body(paper("Secret"), [acid])),
    )

    find = "{path}/finds/{sealed.text_at("id")}"
    for outsider in [eve, bo] {
      _ = (outsider.delete(find), rule(outsider, find, [0]), outsider.post("{path}/settle", ""))
    }
  })
}

test "Ann's sealed find doesn't show in the pages or the quota of Bo's own" {
  set_time_limit(5m)
  two_worlds.run(with_server, worlds => {
    Cast { path, ann, bo, .. } = start_contest()
    body = find_body(paper("Same"), [acid])
    first = seal(bo, path, paper("Same"), [acid])
    wait(1s)
    sealed = worlds.secretly(owner: ann, outsiders: [bo], () => ann.post("{path}/finds", body))
    wait(1s)
    _ = bo.get("{path}/finds?limit=1")

    // His 50th find is his last.
    others = List.filled_by(49, _ => seal(bo, path, paper("Same"), [acid]))
    expect bo.post("{path}/finds", body).status() == 409
    _ = bo.get("{path}/finds?limit=1&from={bo.get("{path}/finds?limit=1").text_at("next")}")
    for find in others { expect bo.delete(find).status() == 204 }
    expect bo.get(first).status() == 200
    _ = rule(bo, "{path}/finds/{sealed.text_at("id")}", [0])
  })
}

test "Bo's id has the time that he sealed it, even if Ann's has a later one" {
  with_server(() => {
    Cast { path, ann, bo, .. } = start_contest()
    first = seal(bo, path, paper("A"), [acid])
    wait(10m)
    hers = seal(ann, path, paper("Secret"), [acid])
    move_clock(-5m)
    expect first < seal(bo, path, paper("B"), [acid]) < hers
  })
}

test "someone outside a contest can't tell how it's going" {
  set_time_limit(5m)
  settles = each(false, true)
  two_worlds.run(with_server, worlds => {
    Cast { path, eve, ann, .. } = start_contest()
    find = seal(ann, path, paper("A"), [acid])
    sid = sign_up("sid")
    _ = worlds.secretly(owner: eve, outsiders: [sid], () => {
      close(eve, path)
      ruled = rule(eve, find, [0])
      if settles { eve.post("{path}/settle", "") } else { ruled }
    })

    _ = (sid.delete(find), rule(sid, find, [0]))
  })
}
