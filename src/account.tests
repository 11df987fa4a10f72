import test_tabs { css, open_tab }
import server/scenarios { anonymous, checkpoint, wait }
import ./club { invited, sign_in_by_form }
import ./main { play }

test "signing in takes the right password, which its owner can change" with scenarios, test_tabs {
  play(() => {
    (_, tab) = (invited("ann"), open_tab("/"))
    expect tab.is_visible("Hut Codes")
    sign_in_by_form(tab, "ann", "a-wrong-one")
    expect tab.is_visible("Those details don't match an account.")
    sign_in_by_form(tab, "ann", "a-password")
    tab.visit("/account")
    tab.type("Current password", "a-password")
    tab.type("New password", "another-password")
    tab.click("Change password")
    expect tab.is_visible("Your password has been changed.")
  })
}

test "nobody joins without an invitation" with scenarios, test_tabs {
  code = each("null", `""`, `"k7qm-2x9d-ht4b"`)
  play(() => {
    (tab, since) = (open_tab("/"), checkpoint())
    expect tab.texts(css("button")) == ["Sign in"]
    expect tab.texts(css("a")) == ["Forgot your password?"]
    expect tab.is_visible("New to the club? Ask the warden for an invitation.")

    // No page makes this call, so it's written out as a stranger would send it.
    form =
      `{"name": "Bo", "email": "bo@example.com", "password": "a-password", "code": ` + code + "}"
    reply = anonymous().post("/_calls/account/join", form)
    expect reply.status() == 403 and reply.contains("You need an invitation to join.")
    wait(1m)
    expect since.outgoing_calls("MAIL").is_empty()
    expect anonymous().send(Server.account.sign_in("bo@example.com", "a-password")) fails _
  })
}
