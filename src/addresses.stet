// Email addresses. A domain with ß or an umlaut has several spellings, which are one address. The
// sign-in library takes them for different ones, so it's only given what this module returns.
import calls
import smtp
import unicode
import server/members { Members }

// The address as mail spells it, such as karl@xn--grooptik-sya.de for karl@großoptik.de. What
// can't be spelled in ASCII stays as it is.
fn as_mailed(typed: Str) -> Text {
  trimmed = unicode.trim(typed)
  address = smtp.Address.parse_international(trimmed) else return trimmed
  address.with_ascii_domain().as_str()
}

// How that address is spelled in its account, or else how a new account will spell it.
pub fn spelling(accounts: Members, typed: Str) -> Text {
  copy saved_spellings(accounts, typed).first() else as_mailed(typed)
}

// ADMIN_EMAIL is saved as it's written, and an earlier release could give its address a second
// account. Then one that isn't disabled comes first, and else one that's spelled as it was typed.
pub fn saved_spellings(accounts: Members, typed: Str) -> List<Text> {
  (trimmed, mailed) = (unicode.trim(typed), as_mailed(typed))
  accounts.list().items
    .filter(member => as_mailed(member.name).equals_no_case_ascii(mailed))
    .sorted_by(member => (member.disabled, not unicode.equals_no_case(member.name, trimmed)))
    .map(member => copy member.name)
}

// Returns why a new account may not have that address, or none if it may.
pub fn refusal(typed: Str) -> Literal? {
  mailed = as_mailed(typed)
  if not mailed.cut('@').0.is_ascii() {
    return "An address can't have ä, ß or any other letter outside ASCII before its @."
  }

  if not mailed.is_ascii() {
    return "Check what follows the @, or enter its xn-- spelling."
  }

  none
}

pub fn check_new(typed: Str) {
  if refusal(typed) is some(reason) { fail calls.invalid(reason, field: "email") }
}
