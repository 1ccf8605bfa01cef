// The form of a stored password. A hash in any other form might match no password at all, and its
// member would only find that out by being locked out.
import codec

pub type PasswordHash = Text where is_well_formed(it), "has to be what hash-password printed"

// These are the server library's choices. A test runs hash-password, in case they change.
const prefix = "$argon2id$v=19$m=7168,t=5,p=1$"
const salt_size = 16
const digest_size = 32

fn is_well_formed(text: Str) -> Bool {
  (salt, digest) = (text.strip_prefix(prefix) else return false).cut('$')
  decoded_size(salt) == salt_size and decoded_size(digest else return false) == digest_size
}

fn decoded_size(base64: Str) -> Size? {
  codec.from_base64_exact(base64, codec.Base64Options { url: false, padded: false })?.size
}

// Cuts a name short where a hash begins, in case one was pasted into the wrong place in the file.
pub fn redact(name: Str) -> Text {
  (before, rest) = name.cut_text("$argon2")
  if rest is none { name } else { "{before}..." }
}
