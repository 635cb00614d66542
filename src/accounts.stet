// Signing up, and logging in and out. An account can't be deleted, since others' payouts depend on
// its finds and rulings.
import error
import settings
import sha256
import server/http { Anyone, NoLimit, Request, Response, SignedIn }
import server/members
import server/verbs { Verbs }
import ./state { database }

pub fn add_routes(edit router: http.Router<Text>) {
  router.write("POST /logout", log_out)

  // These hash a password, so they get a longer time limit.
  router.with(members.slow, group => {
    group.write("POST /join", join)
    group.write("POST /login", log_in)
  })
}

// Who may join. With no code, anyone may.
pub type Admission { code: settings.Secret? }

pub fn admission_from_settings() -> Admission {
  // settings.secret and settings.has take an empty value for none, which would let everyone in.
  code = Env.get("JOIN_CODE") else return Admission { code: none }
  if code.is_blank() { fail settings.invalid("JOIN_CODE", "can't be blank") }
  Admission { code: settings.Secret.of(code) }
}

fn Admission.admits(self, sent: List<u8>?) -> Bool {
  claim result == match @code {
    some(code) => sent is some(bytes) and bytes == code.expose().bytes
    none => true
  }

  code = @code else return true
  sent is some(bytes) and sha256.constant_time_eq(bytes, code.expose().bytes)
}

// server/members limits these two itself.
fn join(_: Anyone<NoLimit>, request: Request) -> Response {
  claim before members.sign_up_by_name(_, _) { Admission.admits(_, _) returned true }

  // This comes first, or a 409 would tell a stranger which names are taken. A header that's sent
  // twice can't be read, and so isn't the code.
  sent = request.header_bytes("join-code") catch _ { none }
  if not settings.Given<Admission>.get().admits(sent) {
    fail error.forbidden("joining needs the right Join-Code header", "wrong_join_code")
  }

  members.sign_up_by_name(request, database)
}

fn log_in(_: Anyone<NoLimit>, request: Request) -> Response {
  members.log_in_by_name(request, database)
}

fn log_out(caller: SignedIn<Text>, request: Request) -> Response {
  members.log_out(request, caller, database)
}
