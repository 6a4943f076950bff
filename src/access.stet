// Who a caller is, and what they may do. A handler's first parameter is one of the callers here.
import codec
import error
import server/auth
import server/config
import server/http { SignedIn }
import server/saved_state { Tx }
import server/verbs { NoDatabase }
import ./state { database, is_writer, Role, Version }

pub data WriterNames { names: List<Text> }

// Writers' tokens are a setting. Everyone else has a key that a writer made.
pub fn sign_in(writers: config.Tokens, request: http.SignInRequest) -> auth.SignIn<Text> {
  if auth.verify_token(request.bearer(), writers) is some(proof) {
    return auth.by_proof(proof, Role.writer.rank)
  }

  auth.by_hash(request.bearer(), hash => {
    (id, key) = database.state().keys.find(it => it.hash, codec.hex(hash)) else return :unknown
    :found(id, key.role.rank)
  })
}

pub check Writer { pub readonly caller: SignedIn<Text> }

pub Writer is verbs.Caller<Text> {
  checks = ["not a contributor", "not a sender"]
  fn admit(take by: SignedIn<Text>, _given: (), edit _tx: NoDatabase) -> Writer {
    if not is_writer(by.role) { fail error.forbidden("only a writer may do that") }
    Writer { caller: by }
  }
}

// A writer may do whatever a contributor may.
pub check Contributor { pub readonly caller: SignedIn<Text> }

pub Contributor is verbs.Caller<Text> {
  checks = ["not a sender"]
  fn admit(take by: SignedIn<Text>, _given: (), edit _tx: NoDatabase) -> Contributor {
    if by.role != Role.contributor.rank and not is_writer(by.role) {
      fail error.forbidden("only a contributor or a writer may do that")
    }

    Contributor { caller: by }
  }
}

// A writer may do whatever the sending program may.
pub check Sender { pub readonly caller: SignedIn<Text> }

pub Sender is verbs.Caller<Text> {
  checks = ["not a contributor"]
  fn admit(take by: SignedIn<Text>, _given: (), edit _tx: NoDatabase) -> Sender {
    if by.role != Role.sender.rank and not is_writer(by.role) {
      fail error.forbidden("only a sender or a writer may do that")
    }

    Sender { caller: by }
  }
}

pub fn Sender.is_writer(self) -> Bool { is_writer(@caller.role) }

// A contributor may take back their own upload, until a writer has scored it.
pub fn may_delete(tx: Tx, version: Version) -> Bool {
  is_writer(tx.role) or (version.uploader_id == tx.user_id and version.score is none)
}
