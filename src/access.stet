// Who may call. The scientists share all of the data, and a buoy can only check in.
import codec
import error
import server/auth
import server/config
import server/http
import server/saved_state { Tx }
import ./state { database }

pub const scientist_role = 1
pub const buoy_role = 0

pub type Scientist = http.Staff<Text>

// Begin each change to the plan with this. The proof of `State.rules` doesn't know which roles a
// route's `Scientist` lets in.
pub fn check_scientist(tx: Tx) {
  if tx.role != scientist_role { fail error.forbidden("Only a scientist changes the plan.") }
}

// The prefix keeps buoys' names apart from scientists'.
const buoy_prefix = "recorder:"

pub fn buoy_name(recorder_id: Str) -> Text { "{buoy_prefix}{recorder_id}" }

// The recorder that a caller reports for, or none if the caller isn't a buoy.
pub fn recorder_of(name: Str, role: Int) -> Str? {
  if role == buoy_role { name.strip_prefix(buoy_prefix) } else { none }
}

// `scientists` has the tokens that the server was started with. A buoy sends its recorder's key.
pub fn sign_in(scientists: config.Tokens, request: http.SignInRequest) -> auth.SignIn<Text> {
  if auth.verify_token(request.bearer(), scientists) is some(proof) {
    return auth.by_proof(proof, scientist_role)
  }

  auth.by_hash(request.bearer(), hash => {
    (id, _) =
      database.state().recorders.find(it => it.key_hash, codec.hex(hash)) else return :unknown
    :found(buoy_name(id), buoy_role)
  })
}
