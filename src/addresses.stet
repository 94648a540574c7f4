// Email addresses. A domain with ß or an umlaut has several spellings, which are one address. The
// sign-in library takes them for different ones, so it's only given what this module returns.
import smtp
import unicode

// The address as mail spells it, such as karl@xn--grooptik-sya.de for karl@großoptik.de. What
// can't be spelled in ASCII stays as it is.
pub fn as_mailed(typed: Str) -> Text {
  trimmed = unicode.trim(typed)
  address = smtp.Address.parse_international(trimmed) else return trimmed
  address.with_ascii_domain().as_str()
}
