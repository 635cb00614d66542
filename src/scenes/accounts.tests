// Joining, and logging in and out.
import tasks
import server/scenarios {
  Reply, anonymous, checkpoint, count_writes_containing, run_command, send_sigterm, start,
}
import ../main { with_server }
import ./steps { credentials, log_in, restart, sign_up }

with scenarios

const ann_login = credentials("ann")

fn join_with(code: Str) -> Reply {
  anonymous().with_header("Join-Code", code).post("/join", ann_login, :form)
}

test "with a join code set, only those who send it can join, and anyone can log in" {
  with_server(settings: ["JOIN_CODE=citrate"], () => {
    refusal = anonymous().post("/join", ann_login, :form)
    expect refusal.status() == 403 and anonymous().post("/join", "\{").status() == 403
    for wrong in ["Citrate", "citrat", "citrates", "citrate, citrate", ""] {
      expect join_with(wrong).status() == 403
    }

    twice = anonymous().with_header("Join-Code", "tartrate\r\nJoin-Code: citrate")
    expect twice.post("/join", ann_login, :form).status() == 403
    expect anonymous().post("/login", ann_login, :form).status() == 401

    expect join_with("citrate").status() == 200 and join_with("citrate").status() == 409
    taken = anonymous().post("/join", ann_login, :form)
    expect taken.status() == 403 and taken.body == refusal.body

    restart(["JOIN_CODE=tartrate"])
    expect anonymous().post("/login", ann_login, :form).status() == 200
    expect join_with("citrate").status() == 403
  })
}

test "with no join code set, the header is ignored" {
  with_server(() => { expect join_with("anything").status() == 200 })
}

test "of those who race for a name, only the one with the code gets it" {
  with_server(settings: ["JOIN_CODE=citrate"], () => {
    codes = ["tartrate", "citrate", ""]
    statuses = simulate(only: [], () => tasks.map_index(3, i => join_with(codes[i]).status()))
    expect statuses == [403, 200, 403]
  })
}

test "the join code is never shown, logged or saved" {
  code = "Zitronensäure 7"
  with_server(autostart: false, () => {
    since = checkpoint()
    start(["JOIN_CODE={code}"])
    replies = [join_with("{code}0"), join_with(code), join_with(code)]
    expect replies.map(reply => reply.status()) == [403, 200, 409]
    send_sigterm()
    expect not replies.any(reply => reply.contains("Zitronen"))
    expect since.was_logged("POST /join") and since.places_reached("Zitronen").is_empty()
    expect not since.output().contains("Zitronen") and count_writes_containing("Zitronen") == 0
  })
}

test "the server doesn't start with a blank join code" {
  blank = each("", " ", "\t\u{a0}")
  with_server(autostart: false, () => {
    ended = run_command("JOIN_CODE='{blank}'")
    expect ended.exit_code == 2 and ended.stderr.contains("JOIN_CODE: can't be blank")
  })
}

test "logging out ends just that token, and the health check needs none" {
  with_server(() => {
    (first, second) = (sign_up("ann"), log_in("ann"))
    expect second.post("/logout", "").status() == 204
    expect second.get("/contests").status() == 401 and first.get("/contests").status() == 200
    expect anonymous().get("/healthz").status() == 200
  })
}
