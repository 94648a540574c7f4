// Scenes get their users from `joined` and `signed_in`, and from `invited` in people.tests.
//
// `Server.FILE.NAME(…)` makes the call that the page would. A client's `send` sends it and returns
// the result, or fails as it would on the page. `post_call` returns the whole reply.
import test_tabs { BrowserTab, css, open_tab }
import server/scenarios { Reply, TestClient, anonymous, as_user, checkpoint }
import ./account_mail { mailed_code, recipients }
import ./main { play }

// A helper's `who` is a whole address, or else a name such as Ann, for ann@example.com.
pub fn address_of(who: Str) -> Text {
  if who.has('@') { who } else { "{who.lower_ascii()}@example.com" }
}

pub fn joined(name: Str) -> TestClient {
  since = checkpoint()
  _ = post_join(name, none)
  as_user(name).with_login(post_join(name, mailed_code(name, since)))
}

fn post_join(name: Str, code: Text?) -> Reply {
  anonymous().post_call(Server.account.join(name, address_of(name), "a-password", code))
}

// The settings in `play` add a foreman, who is `signed_in("foreman")`.
pub fn signed_in(who: Str, password: Str = "a-password") -> TestClient {
  as_user(who).with_login(anonymous().post_call(Server.account.sign_in(address_of(who), password)))
}

// `mailed` is the one address that the code has to go to.
pub fn join_by_form(tab: BrowserTab, name: Str, typed: Str, mailed: Str) {
  since = checkpoint()
  tab.click("Create an account")
  tab.type("Email", typed)
  tab.type("Name", name)
  tab.type("Password", "a-password")
  tab.click("Join")
  expect recipients(since) == [mailed]
  tab.type("Code", mailed_code(mailed, since))
  tab.click("Join")
}

// Returns the first name of whoever that signs in, or none if it's refused.
pub fn sign_in_by_form(tab: BrowserTab, who: Str, password: Str = "a-password") -> Text? {
  tab.type("Email", address_of(who))
  tab.type("Password", password)
  tab.click("Sign in")
  name = tab.texts(css(".whoami .wide-only")).first()
  if name is none {
    expect tab.is_visible("Those details don't match an account.")
  }

  name.map(it => Text(it.words().list()[0]))
}

test "signing in takes the right password, which its owner can change" with scenarios, test_tabs {
  play(() => {
    (_, tab) = (joined("ann"), open_tab("/"))
    expect sign_in_by_form(tab, "ann", password: "a-wrong-one") is none
    expect sign_in_by_form(tab, "ann") == "ann"
    tab.visit("/account")
    tab.type("Current password", "a-password")
    tab.type("New password", "another-password")
    tab.click("Change password")
    expect tab.is_visible("Your password has been changed.")
  })
}

test "nobody joins without the code that was mailed to their address" with scenarios {
  play(() => {
    since = checkpoint()
    _ = post_join("ann", none)
    expect post_join("bo", mailed_code("ann", since)).contains("That code is wrong")
    expect anonymous().send(Server.account.sign_in("bo@example.com", "a-password")) fails _
  })
}
