// The one rule on passwords that server/members checks only at joining. Every other way to set a
// password has to ask this.
import unicode

pub fn is_same_as_name(password: Str, name: Str) -> Bool {
  unicode.name_key(password) == unicode.name_key(name)
}
