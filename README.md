# Hut Codes

A hiking club's register of who knows each hut's padlock code. Members request trips, and reveal the code once a warden approves. A leader can change a trip's days and party, which takes another approval if it has had one, and a companion can leave. Wardens see the huts ranked by how many past visitors still know a working code, and hand a new combination to a party that's walking there anyway. Until that party's first day, a warden can pass it to another. Every party gets both codes until the one that has it reports, and any that wrote down only the old code is told to look again. If the register goes wrong, a warden can correct it to the code that's really on the lock. NOTES.md has the rules, and the questions that are open.

    ADMIN_EMAIL=you@example.com ADMIN_PASSWORD=… stet run --watch   # then open http://127.0.0.1:8081
    stet prove --thorough && stet test --thorough --scripts

Sign in as that admin, add a hut under Huts, and invite members under People. With no mail settings, `stet run` prints each mail instead of sending it. The tests and `--watch` need Node 22.15 or later, and one script needs Python 3.9 or later.

## What's proved, and what's only tested
| Proved | Where that stops |
|-|-|
| **Who gets the codes.** A member's query for a trip's codes is answered exactly when they're on it, it's approved, and it isn't over. Otherwise nothing that it says, even a refusal, depends on the digits. Only a warden or such a member can go on record for a code, and only in their own name. | The compiler checks that only the vault and the store's rules open the saved digits, and that the vault gives them only to that query and the wardens'. A correction learns only a code's length. That no other reply, and no mail, gives a code away is only tested. |
| **Which codes.** A reply has digits exactly when its reader is on record for every working code and has looked since any correction or reopening, and no mutation erases such a record. It then has every combination that may be on the padlock, going by the reports and corrections, and none that's retired or was never set. While a change is unconfirmed, that's the old one as old and the new one as new. The server lists just those of a member's trips whose codes are out of date. | That revealing makes the record is only tested, and so is that a reopening puts every earlier look out of date. So is how the page labels the two, and that it shows a reminder for each trip on that list. |
| **Combinations.** Adding a hut, handing out a change and recording one each put the digits that were typed at the end of that hut's list, and note how many dials that takes. The list has no repeats, no mutation drops one from it, and only a warden adds to it. | That a hut has a lock, with as many codes as combinations, is checked at run time on every save. |
| **The count.** The ranking has each hut once, with the highest count first. That count is exactly the number of people with a trip there that's over or off, whose party saw a working code or stayed once it may have been on, and those who came off a party that had seen one. Neither time nor a change that the rules allow takes someone off it while that code may still work. Handing out a change doesn't retire the old code, and nor does any report but "set". | The list of names, the forecast of the count after a change, and the code's age that breaks a tie are only tested. That nobody is taken off the count assumes that no undecided trip has revealed a code, and that none was canceled on a day that's still to come. The store's rules ensure both for new records. |
| **Lock changes.** A warden can hand out a change exactly when the trip is approved, its first day hasn't passed, no other change is open, no other party is already out there until that day or later, and the digits are new and fit the padlock. Its party or a warden can call it off exactly while it's unconfirmed and that day hasn't come, and no mutation confirms a code before that day. Before it, canceling the trip ends the change, and nothing puts that back on. From then on, only a report ends the change: never a cancellation, an edit to a hut or a newer code. A report saves what was said and by whom, and stands until it's reopened or overruled. A warden can reopen a party's change exactly when it's the hut's newest, no correction has overruled it, and its trip is still approved or its first day has come. A party can only say "set" once someone who's still in it has revealed the code. | The store's rule knows a report by what's saved: an entry in the caller's own name, with no new code and no change to a trip or a hut. A new mutation that saved just that would pass as one, and which button sends a report is only tested. Nothing shows that a report is true. That a fair report or a warden's own change is accepted is only tested. So are which parties and reports the page offers, and whom it names as out. |
| **Passing a change on.** No mutation gives a change to another party unless a warden does it, before the first party's first day, with an entry in their own name that has both parties. A warden can do so exactly when the change is unconfirmed and at the revision that they name, that day hasn't come, and the other party is at that hut and passes the test for a hand-out. It's then that party's, from their first day, and what was said of it before is kept. Passing it on leaves the hut's digits and working codes as they were, and nobody's query for a trip's codes gets a different answer. | That the screen sends the revision that it showed is only tested. So are the reasons for a refusal, the mail, and what the history and each party's page show. |
| **Corrections.** Only a warden adds one, in their own name. It leaves every code and report as it was, and no mutation erases it. It's accepted exactly when the confirmed code is still the one that the warden saw, and the chosen one isn't a working code, its first day has come, and it's as long as any unconfirmed one. That code is then the confirmed one, with its own dials, and the reason is saved. The rows above on which codes and the count then hold for it. | That every party that had looked is then told to look again is only tested. So are the list of choices, the code's age, and what the history shows. A blank reason is refused at run time, by its type. |
| **Requests.** One that's accepted is for an open hut, covers at most 21 days, begins from today to 365 days ahead, and shares no day there with a waiting or approved trip that the same member leads. Any such request with no companions is accepted. | That one with companions is accepted is only tested, and so are a refusal's words and its field. |
| **Changing a trip.** A change that's accepted is its leader's, for a waiting or approved trip that isn't over, and meets the row above's limits, except that the hut may be closed if it adds no day and no person. One that has begun keeps its first day and all its party, and ends no sooner than today. A request then has what was asked for, and an approved trip stays as it was. No mutation gives an approved trip other days or another person, unless a warden saves just what was proposed. A decision is only accepted for the revision that it names, and each change makes a new one. An approval meets those limits again, and declining leaves the days and party alone. A companion can leave exactly while the trip is waiting, or is approved and hasn't begun, and is then off any proposal. Each change goes in a history that's only added to. | That a fair change or approval is accepted is only tested, and so is that the companions are members. So are that the warden's screen shows the revision that it sends, and what the history and Requests show. |
| **What a change leaves behind.** Whoever comes off a party goes on record for every code that it knew then, and that's never erased. The party goes on knowing them. No change to a trip's days or party ends or confirms a lock change. Every code that a party was the last to be given moves with its first day, and none moves once its day has come. A move isn't approved if it takes an unconfirmed change to a day when a party that has set out is still there. | That a leaver gets no other code is proved of the function that lists them, and tested from there on. That a party which hasn't set out has no code that may be on the lock is checked at run time, on each move. Whether a party has looked or is up to date is only tested, and so is that someone who has left or is only proposed sees nothing of the trip. The first row proves that they get no code. |
| **Who may do what.** No mutation lets a member approve a trip, cancel one that they don't lead, or report on another party's change. None changes a trip's hut or leader, or rewrites what was said of a lock. A member's count of waiting requests is always 0. | That the right people succeed, and what the others are told, is only tested. That only a warden sets another's name is checked at run time. |

The proofs take the libraries' word for the store and for who is signed in. They say nothing of a call that panics, and the store's rules cover this build's changes, and not rows that another saved. Today's date in New Zealand, the page, the mail and accounts are only tested.

The tests also cover races, lost replies, crashes, mail that's held up, and thousands of requests to the built server. src/season.tests plays six random seasons at two huts, with parties, trips of several days, proposals, people who leave, closed huts, changes that are passed on, wrong and reopened reports, corrections, and wardens' own changes. It compares what's accepted, the codes that are shown, the counts and the names with a plain model of the club. It also checks against the real padlock that nobody is locked out or overlooked, except while a wrong report or correction stands.

The access test notes that it has nothing to compare for requests/waiting_count. That's because every member gets 0, which is proved, and tested by playing a scene with and without someone else's request.

## The code
Start with src/model/, which has the plain data and its claims. src/state.stet has the tables and their rules, src/access.stet says who may do what, and src/vault.stet guards the digits. The claims about replies are in src/codes.stet, src/register.stet and src/secrecy.stet. Most other files in src/ export what the screens in site/src/ call.

The tables, dialogs, menus, toasts and the picker for a party are Stet's own parts. The ranking is an ordered list and not an extra/data_table, since its one order is the point of it.

## Putting it online
Stet's pages are experimental. The combinations aren't encrypted on the disk, so guard the data folder and its backups as you would the codes. Any admin can demote or disable any other. Take a backup before an upgrade, since a release from before changes could be passed on may not start on the data afterward.

For a hosting service, run `stet release --verify --target x86_64-linux-gnu` and then `stet deploy docker`, which adds a Dockerfile and out/backup. Ship everything in out/, and give it these settings. `stet doc DEPLOY BACKUPS` has the rest.
- HOST=0.0.0.0 serves other machines, and PORT is 8080 by default. HOSTS lists the names that people call it by, separated by commas, such as notes.example.com or a router's nas.lan or nas.fritz.box. The server refuses any other, apart from an address or a local name such as localhost.
- STET_BEHIND_PROXY=https says that a proxy in front of it handles TLS. With no proxy, as on a local network, set it to `none`. Passwords and cookies then travel unencrypted.
- DATA is the folder that it saves in, which has to be on a disk that lasts. After the first start, set DATA_THERE=1, so that it won't start empty if that disk is missing. Back it up with `out/backup --from FOLDER --to NEW_FOLDER`, and never with cp.
- ADMIN_EMAIL and ADMIN_PASSWORD add an admin. Use an address that's yours, since its mail can reset the password. If no admin can sign in, a new address adds another.
- SMTP is the mail relay's HOST:PORT, and SMTP_LOGIN is user:password@HOST if it needs a login. MAIL_FROM is the sender's address, and SITE_URL is where a mail's links lead.
