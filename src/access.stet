// Who may call. The whole team shares all of the data.
import server/auth
import server/config
import server/http

pub const scientist_role = 1

pub type Scientist = http.Staff<Text>

// `scientists` has the tokens that the server was started with.
pub fn sign_in(scientists: config.Tokens, request: http.SignInRequest) -> auth.SignIn<Text> {
  auth.by_proof(auth.verify_token(request.bearer(), scientists), scientist_role)
}
