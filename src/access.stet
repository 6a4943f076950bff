// Who a caller is, and what they may do. A handler's first parameter is one of the callers here.
import error
import server/auth
import server/config
import server/http { SignedIn }
import server/verbs { NoDatabase }

const writer_rank = 3

pub fn sign_in(writers: config.Tokens, request: http.SignInRequest) -> auth.SignIn<Text> {
  auth.by_proof(auth.verify_token(request.bearer(), writers), writer_rank)
}

pub check Writer { pub readonly caller: SignedIn<Text> }

pub Writer is verbs.Caller<Text> {
  checks = ["writer"]
  fn admit(take by: SignedIn<Text>, _given: (), edit _tx: NoDatabase) -> Writer {
    if by.role != writer_rank { fail error.forbidden("only a writer may do that") }
    Writer { caller: by }
  }
}
