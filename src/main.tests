// Scenes run the real main on a simulated network, disk and clock.
import test_tabs { BrowserTab, css, open_tab }
import server/scenarios { becomes_true, checkpoint }

// `invited` is here so that stet eval has it.
import ./club { invited, mailed_code, march, sign_in_by_form, wait_until }

// Starts the server and runs a scene. Put any settings that the server needs here, as in "LIMIT=5".
pub fn play(scene: fn()) {
  settings: [Str] = [
    "ADMIN_EMAIL=admin@example.com",
    "ADMIN_PASSWORD=a-password",
    "SMTP={scenarios.mail_relay_address("smtp")}",
    "MAIL_FROM=app@example.com",
    "SITE_URL=https://app.example",
  ]

  scenarios.run(main, settings: settings, scene)
}

// The numbers below are those of its steps in README.md. If one changes, change the other.
test "the example in README.md runs as it's shown" with scenarios, test_tabs {
  set_time_limit(2m)
  play(() => {
    (you, since) = (open_tab("/"), checkpoint())
    sign_in_by_form(you, "admin", "a-password")

    // 1
    you.click("Huts")
    you.click("Add a hut")
    you.type("Name", "Kea Hut")
    you.type("Range or park", "Tararua Range")
    you.type("Bunks", "6")
    you.type("Combination on its padlock now", "4071")
    you.click("Add hut")

    // 2
    you.click("People")
    you.click("Invite someone")
    you.type("Their name", "Ann")
    you.type("Their email", "ann@example.com")
    you.click("Invite")
    ann = open_tab("/reset#{mailed_code("ann", since)}", browser: "private")
    ann.type("Password", "a-password")
    ann.click("Set password")
    ann.click("Sign in with it")
    sign_in_by_form(ann, "ann", "a-password")

    // 3
    request_and_approve(ann, you, "2027-03-08")
    ann.click("Reveal the code")
    expect ann.texts(css(".dials")) == ["4 0 7 1"]
    ann.click("Cancel trip")
    ann.click("Yes, cancel it")
    open_in_register(you)
    expect you.is_visible("1 past visitor knows a working code.")

    // 4 and 5
    request_and_approve(ann, you, "2027-03-01")
    open_in_register(you)
    you.click("Hand it to a party")
    you.click("Ann's party, Mon 1 Mar 2027")
    you.type("New combination (4 digits)", "2958")
    you.click("Hand it over")

    // 6
    expect becomes_true(15s, () => ann.is_visible("Your party is changing the lock"))
    ann.click("Reveal the code")
    expect ann.texts(css(".padlock")) == ["4 0 7 1 Old code", "2 9 5 8 New code"]
    ann.click("Say how it went")
    ann.click("Yes, the lock is on the new code")
    ann.click("Send report")

    // 7
    expect becomes_true(15s, () => you.is_visible("0 past visitors know a working code."))
    wait_until(march(2))
    you.reload()
    expect you.is_visible("1 past visitor knows a working code.")
  })
}

fn request_and_approve(ann: BrowserTab, warden: BrowserTab, day: Str) {
  ann.click("Huts")
  ann.click("Request a trip to Kea Hut")
  ann.type("Walking in", day)
  ann.type("Walking out", day)
  ann.click("Send request")
  warden.click(css("nav a[href='/requests']"))
  warden.click("Approve Ann's trip to Kea Hut")
  expect becomes_true(15s, () => ann.is_visible("Reveal the code"))
}

fn open_in_register(warden: BrowserTab) {
  warden.click("Register")
  warden.click("Kea Hut")
}
