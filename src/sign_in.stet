// Simple binds (RFC 4513, section 5.1). This is the only module that can make a caller a member.
import codec
import net
import sha256
import server/account
import server/credentials
import ./directory { Directory, is_same_member }
import ./edition { Edition }
import ./name { Name }
import ./privacy { Caller }
import ./request { Bind }
import ./response { Outcome }

// Returns who the caller is from now on, or fails with the response to send.
pub fn authenticate(socket: net.Conn, bind: Bind, alumni: Directory) -> Caller fails Outcome {
  claim if succeeds and result.signed_in_as is some(id) {
    alumni.find(bind.name) == id and account.authenticate_conn returned :known(_)
  }

  // The password that's checked is the one that was sent, and the only hash that's read is the
  // named member's.
  claim before credentials.wrap_password(_, password) { password == bind.password }
  claim before Directory.password_hash(_, id) { alumni.find(bind.name) == id }

  claim if fails refusal { refusal.code is not :success }

  // A member's password is always checked, and is never refused if it passes. Only an empty name
  // and password succeed with no check.
  claim if alumni.find(bind.name) is not none and not bind.password.is_empty() {
    account.authenticate_conn called
  }

  claim if fails { account.authenticate_conn never returned :known(_) }
  claim (succeeds and result.signed_in_as is none)
    == (bind.name.depth() == 0 and bind.password.is_empty())

  if bind.password.is_empty() {
    if bind.name.depth() == 0 { return Caller.anonymous() }

    // An app that checks a password by binding would take success here for a right password.
    fail Outcome { code: :unwilling_to_perform, message: "a name needs a password" }
  }

  // Names are public, so a quick refusal of an unknown one reveals nothing.
  id = alumni.find(bind.name) else fail Outcome { code: :invalid_credentials }

  // Wrong attempts are counted by this, so neither respelling a name nor moving its entry in the
  // file gets more of them. It's a digest because the library turns long names away.
  user = codec.hex(sha256.sha256(bind.name.standard_spelling()))
  password = credentials.wrap_password(user, bind.password)
  verdict = account.authenticate_conn(socket, password, _ => {
    claim succeeds and result?.1 == alumni.password_hash(id)

    (user, try alumni.password_hash(id), 0)
  })

  match verdict {
    :known(_) => Caller.member(id)
    :unknown | :bad | :expired | :bad_with_reason(_) => fail Outcome { code: :invalid_credentials }
    :down | :failed(_) => fail Outcome { code: :busy, message: "try to sign in again later" }
  }
}

// Who a connection is between requests. An entry's id only means something in one edition, so this
// has the member's name, and an edition in which they were signed in.
pub type Identity = anonymous | member(Member)

pub type Member { name: Name, edition: Int }

pub fn identity_of(caller: Caller, edition: Edition) -> Identity {
  // Until there's a reload, the connection is the same caller.
  claim result.caller_in(edition) == caller and is_no_later_than(result, edition)

  id = caller.signed_in_as else return :anonymous
  :member(Member { name: edition.alumni.entries[id].name, edition: edition.number })
}

// A member is still signed in if every edition since has had their name with the same hash.
pub fn Identity.caller_in(self, edition: Edition) -> Caller {
  if self is :member(member)
      and edition.alumni.find(member.name) is some(id)
      and edition.password_since[id] <= member.edition {
    return Caller.member(id)
  }

  Caller.anonymous()
}

pub spec fn is_no_later_than(identity: Identity, edition: Edition) -> Bool {
  if identity is :member(member) { member.edition <= edition.number }
}

// After a reload, a connection is a member just if it was one before, with that name and that hash.
// So it never becomes someone else, and once it's anonymous no later file signs it in again.
pub proof fn reloads_only_keep_unchanged_members(
  identity: Identity,
  edition: Edition,
  alumni: Directory,
  id: Size,
) {
  require is_no_later_than(identity, edition)

  claim is_no_later_than(identity, edition.followed_by(alumni))
  claim (identity.caller_in(edition.followed_by(alumni)).signed_in_as == id)
    == (identity.caller_in(edition).signed_in_as is some(was)
      and is_same_member(alumni, id, edition.alumni, was))
}
