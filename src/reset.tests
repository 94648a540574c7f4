import test_tabs { BrowserTab, open_tab }
import server/scenarios { Checkpoint, anonymous, checkpoint }
import ./account { address_of, joined, sign_in_by_form }
import ./account_mail { mailed_code }
import ./main { play }

// Uses the link in their newest mail.
pub fn choose_password(who: Str, since: Checkpoint, password: Str = "a-password") {
  anonymous().send(Server.reset.set_password(mailed_code(who, since), password))
}

// Fills in "Forgot your password?", and sends it.
pub fn ask_for_link_by_form(tab: BrowserTab, who: Str) {
  tab.type("Email", address_of(who))
  tab.click("Send a link")
}

test "a mailed link replaces a forgotten password, and works once" with scenarios, test_tabs {
  play(() => {
    (old_session, tab, since) = (joined("ann"), open_tab("/"), checkpoint())
    tab.click("Forgot your password?")
    ask_for_link_by_form(tab, "ann")
    code = mailed_code("ann", since)

    tab.visit("/reset#{code}")
    tab.type("Password", "another-password")
    tab.click("Set password")
    tab.click("Sign in with it")
    expect sign_in_by_form(tab, "ann", password: "another-password") == "ann"
    expect tab.is_visible("Sign out")
    expect old_session.send(Server.account.me()) fails e and e.kind is :signed_out
    expect anonymous().send(Server.reset.set_password(code, "a-third-password")) fails _
  })
}
