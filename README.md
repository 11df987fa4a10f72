# Hut Codes

A hiking club's register of who knows each hut's padlock code. Members request trips, and reveal the code once a warden approves. A leader can change a trip's days and party, which takes another approval if it has had one, and a companion can leave. Wardens see the huts ranked by how many past visitors still know a working code, and hand a new combination to a party that's walking there anyway. Until that party's first day, a warden can pass it to another. Every party gets both codes until the one that has it reports, and anyone who revealed only the old code is told to look again. If the register goes wrong, a warden can correct it to the code that's really on the lock. NOTES.md has the rules, and the questions that are open.

    ADMIN_EMAIL=you@example.com ADMIN_PASSWORD=… stet run --watch   # then open http://127.0.0.1:8081
    stet prove --thorough && stet test --thorough --scripts

Sign in as that admin, add a hut under Huts, and invite members under People. With no mail settings, `stet run` prints each mail instead of sending it. The tests and `--watch` need Node 22.15 or later, and one script needs Python 3.9 or later.

## What's proved, and what's only tested
Each rule in these lists is proved. The paragraph after a list says where its proofs stop. A *working code* is one that may be on the padlock, going by the reports and corrections. A party is *out* from the first day of its approved trip to the last.

### Who gets which codes
- A member can get a trip's codes exactly when they're on it, it's approved, and it isn't over. Anyone else who asks for them learns nothing about the digits.
- Such a member, or a warden, is shown digits exactly when the register has recorded their look at every working code, and a look since any correction or reopening.
- They're then shown every working code, and no other. During a change, that's the old code as old and the new one as new.
- Nobody else can record a look, nobody can record another's, and no record is erased.
- A member's list of trips to look at again has just those where their own look is out of date.
- A party is up to date exactly when those still in it have revealed every working code, and one of them has looked since any correction or reopening.
- A party that has revealed a code needs to look again whenever it would fall short of that even with the looks of those who have left it.
- The saved digits are only given out when a party or a warden asks for the codes. A correction learns only a code's length.

It's only tested that no other reply or mail gives a code away, that "Reveal the code" records the look, and that a reopening or a correction has everyone look again. So is that a party that needs to look again is mailed and shown that way to the warden, and how any other party that isn't up to date is shown.

### Combinations
- A hut never has the same combination twice, and forgets none.
- Only a warden gives it a new one, which is saved as it was typed, along with its number of dials.

That each hut has a lock, with digits for each of its codes, is checked on every save.

### The count
- The ranking has each hut once, with the highest count first.
- A hut's count has just the people whose trip there is over or off, and whose party revealed a working code or stayed once it may have been on the lock. It also has anyone who came off a party that had revealed one.
- A code may have been on the lock from its last party's first day. If it ended as not set and a correction picked it, that's the earliest first day of any party that had it.
- Nobody drops out of the count while the code that they know may still work.
- Handing out a change doesn't retire the old code, and nor does any report but "set".

That nobody drops out assumes that no code was revealed for a waiting request or handed to one, and that no cancellation is dated in the future. This build saves none of those. The list of names, the forecast of the count, and breaking a tie by the code's age are only tested.

### Lock changes
- A warden can hand out a change exactly when the trip is approved, its first day hasn't passed, no other change is open, no other party is out until that day or later, and the digits are new and fit the padlock.
- Its party or a warden can call it off exactly while it's unconfirmed and that first day hasn't come.
- Before that day it can't be confirmed, and canceling the trip ends it.
- From that day on, only a report ends it: never a cancellation, an edit to the hut or a newer code.
- A member can only report "set" once someone who's still in the party has revealed the code.
- A report saves what was said and by whom, and stands until it's reopened or a correction overrules it.
- A warden can reopen a party's change exactly when it's the hut's newest, no correction has overruled it, and either its first day has come, or its trip is still approved and no other party is out until that day or later. One that's already open needn't wait for a party that's out.
- No party is sent to change the lock while another is out until its first day or later. That covers a hand-out, a passing on, a moved trip, and a reopening before that day.

Nothing shows that a report is true, or that a party that's out is never locked out. A correction, a warden's own change and a reopening from the first day on all go ahead while one is out. The proof knows a report only by what it saves, so a new feature that saved the same thing would pass as one.

### Passing a change on
- Only a warden passes a change on, and only before its party's first day. The history names the warden and both parties.
- They can do so exactly when it's also unconfirmed, it's as their screen showed it, and the other party is at that hut and passes the test for a hand-out.
- It's then the new party's, goes by their first day, and keeps its history.
- Passing it on doesn't alter which codes anyone gets.

### Corrections
- Only a warden corrects the register, in their own name. That alters no code or report, and is never erased.
- A correction is accepted exactly when the chosen code isn't a working one, its own day or the first day of any party that had it has come, it has as many digits as any unconfirmed one, and the confirmed code is the one that the warden's screen showed.
- So once a party that had a code has reached its first day, a warden can make that a working code, whoever is out. Only an old screen or an open change of another length holds that up.
- The chosen code is then the confirmed one, with its own number of dials, and the reason is saved.

An old screen isn't noticed if the confirmed code has changed and then changed back. The list of choices, the age that's shown and the earliest day for a warden's own change are only tested. A blank reason is refused by a check on every call.

### Asking for a trip, and changing it
- A request is only accepted for an open hut, for at most 21 days, beginning from today to 365 days ahead. It can't share a day with a waiting or approved trip there that the same member leads. Any such request with no companions is accepted.
- Only its leader changes a trip, and only while it's waiting or approved, and isn't over. The same limits apply, but the hut may be closed if the change adds no day and no person.
- An approved trip that has begun keeps its first day and all its party, and ends no sooner than today.
- A waiting request changes at once. An approved trip only gets other days or another person when a warden approves just what was proposed.
- Approving a proposal checks the limits again, and declining it leaves the days and the party alone.
- A decision on a request or a proposal is refused if the trip has changed since the warden's screen showed it.
- A companion can leave exactly while the trip is waiting, or is approved and hasn't begun. They're then off any proposal too.
- Each change of days or party goes in a history that's only added to.

It's only tested that a new or changed trip is saved with the days and companions that were typed, that those companions are members, and that a request isn't approved at a closed hut. Approving a request doesn't check the other limits again, so its first day may have passed.

### What a changed trip leaves behind
- Whoever comes off a party stays on record for every code that it had revealed, and the party goes on knowing them too.
- No change to a trip's days or party ends or confirms a lock change.
- A party's lock changes move with its first day, and none moves once that day has come.
- An unconfirmed change isn't moved to a day when another party that's out will still be there.

That a leaver isn't counted for any other code is proved of the step that lists their codes, and only tested from there on. That no change moves once its day has come relies on a check at every move.

### Who may do what
- A member can't approve a trip, cancel one that they don't lead, or report on another party's change.
- Nobody changes a trip's hut or leader, or rewrites what was said of a lock.
- A member's count of waiting requests is always 0.

That only a warden sets another's name is checked on every save.

### Gaps that these rules share
- **The page and the mail are only tested.** That includes what each screen shows and offers, what each button does, and that it sends the version of a trip or a change that it showed. So are accounts, today's date in New Zealand, and the words of each refusal.
- **Who can see a trip is only tested,** such as that someone who has left it, or is only proposed for it, sees nothing of it.
- **That a fair action is accepted is only tested,** unless its rule says "exactly" or "is accepted".
- The proofs take the libraries' word for the store and for who is signed in. They say nothing of a call that panics, or of what an earlier build saved.

REVIEWS.md has the known bugs.

### What the tests cover
The tests cover races, lost replies, crashes, mail that's held up for as long as 30 days, and thousands of requests to the built server. src/season.tests plays six random seasons at two huts, with parties, trips of several days, proposals, people who leave, closed huts, changes that are passed on, wrong and reopened reports, corrections, and wardens' own changes. It compares what's accepted, the codes that are shown, the choices for a correction, the counts and the names with a plain model of the club. It also checks against the real padlock that nobody is locked out or overlooked, except while a wrong report or correction stands.

The access test notes that it has nothing to compare for requests/waiting_count. That's because every member gets 0, which is proved, and tested by playing a scene with and without someone else's request.

## The code
Start with src/model/, which has the plain data and its claims. src/state.stet has the tables and their rules, src/access.stet says who may do what, and src/vault.stet guards the digits. The claims about replies are in src/codes.stet, src/register.stet and src/secrecy.stet. Most other files in src/ export what the screens in site/src/ call.

The tables, dialogs, menus, toasts and the picker for a party are Stet's own parts. The ranking is an ordered list and not an extra/data_table, since its one order is the point of it.

## Putting it online
Stet's pages are experimental. The combinations aren't encrypted on the disk, so guard the data folder and its backups as you would the codes. Any admin can demote or disable any other. Take a backup before an upgrade, since a release from before changes could be passed on may not start on the data afterward.

For a hosting service, run `stet release --verify --target x86_64-linux-gnu` and then `stet deploy docker`, which adds a Dockerfile and out/backup. Ship everything in out/, and give it these settings. `stet doc DEPLOY BACKUPS` has the rest.
- HOST=0.0.0.0 serves other machines, and PORT is 8080 by default. HOSTS lists the names that people call it by, separated by commas, such as notes.example.com or a router's nas.lan or nas.fritz.box. The server refuses any other, apart from an address or a local name such as localhost.
- STET_BEHIND_PROXY=https says that a proxy in front of it handles TLS. With no proxy, as on a local network, set it to `none`. Passwords and cookies then travel unencrypted.
- DATA is the folder that it saves in, which has to be on a disk that lasts. After the first start, set DATA_THERE=1, so that it won't start empty if that disk is missing. Back it up with `out/backup --from FOLDER --to NEW_FOLDER`, and never with cp.
- ADMIN_EMAIL and ADMIN_PASSWORD add an admin. Use an address that's yours, since its mail can reset the password. If no admin can sign in, a new address adds another.
- SMTP is the mail relay's HOST:PORT, and SMTP_LOGIN is user:password@HOST if it needs a login. MAIL_FROM is the sender's address, and SITE_URL is where a mail's links lead. If the relay is down for up to 30 days, mail that's still true is sent when it's back, apart from an invitation whose week has run out. The server gives up after 31 days, and at once if the relay refuses the address or the message.
