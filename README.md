# Hut Codes

A hiking club's register of who knows each hut's padlock code. Members request trips, and reveal the code once a warden approves. Wardens see the huts ranked by how many past visitors still know a working code, and hand a new combination to a party that's walking there anyway. Every party gets both codes until that one reports, and any that wrote down only the old code is told to look again. NOTES.md has the rules, and the questions that are open.

    ADMIN_EMAIL=you@example.com ADMIN_PASSWORD=… stet run --watch   # then open http://127.0.0.1:8081
    stet prove --thorough && stet test --thorough --scripts

Sign in as that admin, add a hut under Huts, and invite members under People. With no mail settings, `stet run` prints each mail instead of sending it. The tests and `--watch` need Node 22.15 or later.

## What's proved, and what's only tested
| Proved | Only tested |
|-|-|
| A member gets a pass to a hut's codes exactly when they're on an approved trip there that isn't over. The compiler checks that only the vault and the store's rules can read the saved digits, and the vault shows them only for a pass. | Today's date in New Zealand, that only wardens get the other kind of pass, and that no other reply gives a code away. |
| The vault shows no digits until the holder is on record for each working code, and no mutation erases such a record. | That revealing makes the record. |
| A lock's working codes are exactly those that may be on the padlock, going by the reports. So they're both old and new while a change is unconfirmed. | That the right digits are shown for each. Each save checks that there are as many combinations as codes. |
| A hut's list of combinations has no repeats, and no mutation drops one from it. Only a warden adds to it. | |
| Handing out a change leaves the confirmed code as it was, and so does any report but "set". Of the trips that it's given, the count for a code leaves out no past party that saw it, or that finished a stay once it may have been on. | Finding those trips and looks, counting nobody else, and ranking the huts. |
| No mutation lets a member approve a trip, cancel one that they don't lead, or report on another party's change. None rewrites a trip's plan or a lock's history. | That the right people succeed, and what the others are told. |

Nothing about the page, the mail or accounts is proved. The tests also cover races, lost replies and crashes, and play random weeks of trips against a model of the real padlock.

## The code
Start with src/model/, which has the plain data and its claims. src/state.stet has the tables and their rules, src/access.stet says who may do what, and src/vault.stet guards the digits. Most other files in src/ export what the screens in site/src/ call.

The tables, dialogs, menus, toasts and the picker for a party are Stet's own parts. The ranking is an ordered list and not an extra/data_table, since its one order is the point of it.

## Putting it online
Stet's pages are experimental. The combinations aren't encrypted on the disk, so guard the data folder and its backups as you would the codes. Any admin can demote or disable any other.

For a hosting service, run `stet release --verify --target x86_64-linux-gnu` and then `stet deploy docker`, which adds a Dockerfile and out/backup. Ship everything in out/, and give it these settings. `stet doc DEPLOY BACKUPS` has the rest.
- HOST=0.0.0.0 serves other machines, and PORT is 8080 by default. HOSTS lists the names that people call it by, separated by commas, such as notes.example.com or a router's nas.lan or nas.fritz.box. The server refuses any other, apart from an address or a local name such as localhost.
- STET_BEHIND_PROXY=https says that a proxy in front of it handles TLS. With no proxy, as on a local network, set it to `none`. Passwords and cookies then travel unencrypted.
- DATA is the folder that it saves in, which has to be on a disk that lasts. After the first start, set DATA_THERE=1, so that it won't start empty if that disk is missing. Back it up with `out/backup --from FOLDER --to NEW_FOLDER`, and never with cp.
- ADMIN_EMAIL and ADMIN_PASSWORD add an admin. Use an address that's yours, since its mail can reset the password. If no admin can sign in, a new address adds another.
- SMTP is the mail relay's HOST:PORT, and SMTP_LOGIN is user:password@HOST if it needs a login. MAIL_FROM is the sender's address, and SITE_URL is where a mail's links lead.
