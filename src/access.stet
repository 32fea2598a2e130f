// Who is calling, and what they may do.
import server/auth
import server/config
import server/http
import server/verbs

pub const admin_role = 3

pub type Admin = verbs.HasRole<Text, 3>

pub fn sign_in(admins: config.Tokens, request: http.SignInRequest) -> auth.SignIn<Text> {
  auth.by_proof(auth.verify_token(request.bearer(), admins), admin_role)
}
