import test_tabs { open_tab }
import server/scenarios { anonymous, becomes_true, checkpoint, set_peer, wait }
import ./account
import ./club { first_admin, invited, mailed_code, sign_in_by_form }
import ./main { play }
import ./people

test "a mailed link replaces a forgotten password, and works once" with scenarios, test_tabs {
  play(() => {
    (old_session, tab, since) = (invited("ann"), open_tab("/"), checkpoint())
    tab.click("Forgot your password?")
    tab.type("Email", "ann@example.com")
    tab.click("Send a link")
    code = mailed_code("ann", since)

    tab.visit("/reset#{code}")
    tab.type("Password", "another-password")
    tab.click("Set password")
    tab.click("Sign in with it")
    sign_in_by_form(tab, "ann", "another-password")
    expect tab.is_visible("Sign out")
    expect old_session.send(Server.account.my_name()) fails e and e.kind is :signed_out
    expect anonymous().send(Server.reset.set_password(code, "a-third-password")) fails _
  })
}

test "an invitation that's held up over a long weekend still arrives, and works" with scenarios {
  play(() => {
    since = checkpoint()
    set_peer("smtp", :down)
    first_admin().send(Server.people.invite("Ann", "ann@example.com", :member))
    wait(74h)
    set_peer("smtp", :ok)
    wait(2h)
    expect since.outgoing_calls("MAIL ann@example.com").size == 1
    anonymous().send(Server.reset.set_password(mailed_code("ann", since), "a-password"))
  })
}

// An invitation lasts a week, and a link for a forgotten password lasts an hour from its mail.
test "a link arrives after an outage of up to 30 days, unless it has expired by then"
    with scenarios {
  (days, is_invitation) = (each(3, 4, 6, 8, 30), each(true, false))
  play(() => {
    if not is_invitation { _ = invited("ann") }
    since = checkpoint()
    set_peer("smtp", :down)
    if is_invitation {
      first_admin().send(Server.people.invite("Ann", "ann@example.com", :member))
    } else {
      anonymous().send(Server.reset.send_link("ann@example.com"))
    }

    wait(24h * days, jumps: 8 * days)
    set_peer("smtp", :ok)
    mail = "MAIL ann@example.com"
    has_arrived = becomes_true(2h, () => not since.outgoing_calls(mail).is_empty())
    expect has_arrived == (days < 7 or not is_invitation)
    if has_arrived {
      anonymous().send(Server.reset.set_password(mailed_code("ann", since), "a-password"))
    }

    wait(24h)
    expect since.outgoing_calls(mail).size == if has_arrived { 1 } else { 0 }
  })
}

test "a link that the relay has refused isn't tried again" with scenarios {
  play(() => {
    _ = invited("ann")
    set_peer("smtp", :status(550))
    anonymous().send(Server.reset.send_link("ann@example.com"))
    wait(1m)
    since = checkpoint()
    set_peer("smtp", :ok)
    wait(5h)
    expect since.outgoing_calls("MAIL").is_empty()
  })
}
