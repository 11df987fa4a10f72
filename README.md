# Hut Codes

A hiking club locks its huts with padlocks whose combinations can only be changed in person. This web app keeps track of who knows each combination, and gets it changed by people who are walking there anyway.

A member asks for a trip, and its *party* (that leader and any companions) can reveal the hut's code once a warden approves. Wardens see the huts ranked by their *count*, which is how many past visitors still know a code that may open the lock. To bring a count down, a warden hands a new code to a party that's about to go. Every party then gets both codes, until that one reports whether it set the new one. NOTES.md has the full rules.

## Trying it
Start the server, open http://127.0.0.1:8080, and sign in with that address and password. You're the admin of an empty club, and an admin can do all that a warden can.

    ADMIN_EMAIL=you@example.com ADMIN_PASSWORD=a-long-password stet run

1. Under **Huts**, add Kea Hut in the Tararua Range, with 6 bunks and the combination 4071.
2. Under **People**, invite Ann at ann@example.com. The server prints her mail instead of sending it. Open its link in a private window, choose a password, and sign in as her.
3. As Ann, request a trip to Kea Hut for next week. Approve it under **Requests** in your own window. As Ann, press **Reveal the code** to see 4071, and then cancel the trip. Under **Register**, Kea Hut's page now says "1 past visitor knows a working code."
4. As Ann, request a trip that walks in and out today, by New Zealand's date. Approve that too.
5. On Kea Hut's page in the register, press **Hand it to a party**, choose Ann's, and hand over 2958.
6. As Ann, reveal the code again, which shows 4071 as the old one and 2958 as the new. Press **Say how it went**, and report that the lock is on the new code.
7. The register now says "0 past visitors know a working code." Tomorrow it will say 1, since Ann will be back, and she knows 2958.

src/main.tests plays those steps. While you're editing, run it with `--watch`, and use port 8081. To check the whole program, run the line below. The tests need Node 22.15 or later, and one script needs Python 3.9 or later.

    stet prove --thorough && stet test --thorough --scripts

## What's proved, and what's only tested
A rule that's *proved* holds for every input. One that's *tested* has held in the cases that were tried.

**Who gets a code.** It's proved that a member can get a trip's codes exactly when they're on it, it's approved, and it isn't over. Anyone else who asks for them learns nothing about the digits. A member or a warden only sees digits once their look is on record, and no such record is erased. They then see every code that may be on the lock, and no other. It's only tested that no other reply or mail gives a code away.

**Looking again.** It's proved that a member's reminders list just the trips for which what they saw is out of date. A party that has revealed a code, and lacks one that may now be on the lock, is marked as needing to look again, even if the person who looked has left it. It's only tested that they're mailed, and that a reopening or a correction (see below) has everyone look again.

**New combinations.** It's proved that only a warden gives a hut a new combination, that it's saved as it was typed, and that no hut has the same one twice.

**The count.** It's proved that the ranking has each hut once, with the highest count first. A count has just the people whose trip is over or canceled, and whose party revealed a code that may still work or stayed after it may have gone on. It also has anyone who left a party that had revealed one. Nobody drops out while their code may still work. That last proof assumes that no code was revealed for a waiting request or handed to one, and that no cancellation is dated in the future, none of which this program saves. The list of names, the forecast of the count, the age that's shown and the order of huts that tie are only tested.

**Lock changes.** Before its party's first day, a change can be called off, or passed to another party. A warden can also *reopen* the latest report, so that parties get both codes again. It's proved exactly when each of those and a hand-out is accepted, and that passing a change on alters nobody's codes. Before that day a change can't be reported as set, and canceling the trip ends it. From that day on, only a report by its party or a warden ends it. A member can only report it as set if someone who's still in the party has revealed it. Nothing can show that a report is true.

**A party that's out.** A party that has begun its trip may have no signal. It's proved that no other party is sent to change that lock before it's back. It can still be locked out, since a warden's own change, a correction and a reopening from the first day on all go ahead.

**Corrections.** If the register is wrong, a warden can *correct* it to another of the hut's codes. It's proved exactly when that's accepted, that parties then get that code, and that no history is erased. Once any party that had a code has reached its first day, only an old screen or an open change of another length can hold that up. The list of choices is only tested.

**Trips.** It's proved that a request is only accepted for an open hut, for at most 21 days, beginning within 365 days, and on days when its leader leads no other trip there. A change to a trip has the same limits, except that a closed hut's trips can shrink. An approved trip only gets other days or another person when a warden approves just what its leader proposed, and the party's lock changes then move with it. A member can't approve a trip, or cancel one that they don't lead. It's only tested who can see a trip, that it's saved as it was typed, and that its companions are members. Approving a request doesn't check the limits again, so its first day may have passed.

**Where the proofs stop.** The page, the mail, accounts, today's date in New Zealand and the words of each refusal are only tested. So is that a fair action is accepted, except where it says "exactly" above. The proofs trust Stet's libraries to store the data and to say who is signed in. They say nothing of a call that panics, or of what an earlier build saved.

The tests also cover races, lost replies, crashes, mail that's held up for 30 days, and thousands of requests to the built server. src/season.tests plays six random seasons, and compares the server's answers with a plain model of the club.

## Known limits
- A correction from an old screen isn't noticed if the confirmed code has changed and changed back.
- A held-up "look again" mail is still sent after the change was taken back.
- A report of "set" is refused if a member with two trips revealed the code only on the other one.
- A refusal at a closed hut begins "Hut id:", and a long link in the directions can widen a phone's page.
- Calling a change off from an old screen ends it for the party that now has it.
- The day of a warden's own change can't be mended, and someone who's invited again at another address can count twice.

## The code
AGENTS.md says how to work here. Start with src/model/, which has the plain data. src/state.stet has the tables and the rules that every save has to pass, src/access.stet says who may do what, and src/vault.stet guards the digits. Rules that several features share each have a file in src/:
- asking.stet has the limits on a new or changed trip.
- lockout.stet has the rule about a party that's out.
- carried_changes.stet has what a canceled or moved trip does to its lock changes.
- looks.stet says who has seen a code, and who needs to look again.
- code_days.stet explains a code's three days, and which rules go by which.
- counts.stet works out a hut's count.

Most other files there export what the screens in site/src/ call. The page's tables, dialogs, menus, toasts and picker for a party are Stet's own parts. The ranking is an ordered list and not an extra/data_table, since its one order is the point of it.

## Putting it online
Stet's pages are experimental. The combinations aren't encrypted on the disk, so guard the data folder and its backups as you would the codes. Any admin can demote or disable any other. Take a backup before an upgrade, since a release from before changes could be passed on may not start on the data afterward.

For a hosting service, run `stet release --verify --target x86_64-linux-gnu` and then `stet deploy docker`, which adds a Dockerfile and out/backup. Ship everything in out/, and give it these settings. `stet doc DEPLOY BACKUPS` has the rest.
- HOST=0.0.0.0 serves other machines, and PORT is 8080 by default. HOSTS lists the names that people call it by, separated by commas, such as notes.example.com or a router's nas.lan or nas.fritz.box. The server refuses any other, apart from an address or a local name such as localhost.
- STET_BEHIND_PROXY=https says that a proxy in front of it handles TLS. With no proxy, as on a local network, set it to `none`. Passwords and cookies then travel unencrypted.
- DATA is the folder that it saves in, which has to be on a disk that lasts. After the first start, set DATA_THERE=1, so that it won't start empty if that disk is missing. Back it up with `out/backup --from FOLDER --to NEW_FOLDER`, and never with cp.
- ADMIN_EMAIL and ADMIN_PASSWORD add an admin. Use an address that's yours, since its mail can reset the password. If no admin can sign in, a new address adds another.
- SMTP is the mail relay's HOST:PORT, and SMTP_LOGIN is user:password@HOST if it needs a login. MAIL_FROM is the sender's address, and SITE_URL is where a mail's links lead. If the relay is down for up to 30 days, mail that's still true is sent when it's back, apart from an invitation whose week has run out. The server gives up after 31 days, and at once if the relay refuses the address or the message.
