# Notes

## Open questions
The brief is silent on these, so each has the answer that the app gives today. The first two can lock a party out, so they need an answer before the club relies on the app.

- **May a warden put the register back on an earlier code that's really on the lock?** No. A wrong report can't be reopened once the hut has a later code, and nor can a warden's own change, even one that was recorded at the wrong hut. The real code is then shown to nobody, and typing it in is refused as a reuse. Every party gets a wrong code until someone who remembers the real one has it changed. The alternative is a recorded correction, which wouldn't count as a reuse.
- **May a lock be changed while another party is already out with only the old code?** Yes, and the warden isn't warned beforehand. That party is mailed, but may have no signal. The alternative is to warn, or to refuse a change that could be made before they're back.
- **Is there a limit on how long a trip is, how far ahead, or how many someone asks for?** No. Someone whose trip is approved until the year 9999 can see every new code, and never counts as a past visitor. One member can send thousands of requests, each of which mails the wardens and has to be declined by itself.
- **Does a companion have to agree?** No, and they can't leave a party. Being named stops them asking for those days at that hut, even before it's approved. Two members may also have the same name, and the picker doesn't tell them apart.
- **May two huts have the same combination?** Yes, and one hut's visitors aren't counted as knowing the other's.
- **Does a confirmed change bring a hut's count to zero?** No. The party that set the new code knows it, and so does any party that was shown both codes, or was at the hut once the new one may have been on the lock.
- **Does someone count who saw the code and then canceled?** Yes. They never visited, but they know it.
- **May a warden see codes without a trip, and approve their own trips?** Yes, since a club may have just one warden, who chooses the codes anyway. Their looks are recorded and listed, but aren't counted as visits.
- **What about guests, and visits from before the register began?** They aren't counted. A party is made of members, so change a hut's code soon after adding the hut.

## Rules that always hold
Who may see and do what:
- A **visitor** sees only the sign-in form. Nobody joins without an invitation.
- A **member** sees the huts, the other members' names, and the trips that they're on. They can ask for a trip, cancel one that they lead, reveal the codes for their own approved trip, and report on a lock change that their party was given.
- A **warden** is a member who also sees every trip, the ranking, who knows each code, and the working codes. They add huts, decide on requests, hand out lock changes, and invite or disable members.
- An **admin** is a warden who also gives out roles.

Trips:
- Nobody asks for a trip in someone else's name, or for days that have passed.
- Only a warden approves or declines a trip, and only its leader or a warden cancels it.
- A trip's hut, days and party never change, and a trip is never deleted.
- A trip that was declined or canceled stays that way, and a visit that's over can't be canceled.

Codes:
- A member sees a hut's codes only for their own approved trip, and not after its last day.
- While a change is unconfirmed, they get both the old code and the new one.
- Nobody is shown a code without the register recording it, and that record is never erased.
- Past visitors count as knowing the code until a change is confirmed.
- A hut never reuses a combination, even one that was handed out and never set.

Lock changes:
- Only a warden gives a hut a new combination.
- A hut has at most one unconfirmed change.
- Only the party that was given a change, or a warden, says how it went.
- A change that may be on the lock is never dropped without someone saying how it went.
- A report stands until a warden reopens it.

## Other rules
- Days are New Zealand's, wherever the server or the reader is.
- A party can reveal the codes from approval until the end of their last day. A request that nobody has decided by then lapses.
- To change a trip's days or party, cancel it and ask again. Nobody can ask for days at a hut where they already have a trip.
- Bunks don't limit approvals. The warden is only shown how full the hut would be on its busiest day, with each person counted once.
- A closed hut takes no new requests or approvals, but its approved trips go ahead. No two huts share a name, and capitals or extra spaces don't make one different.
- A combination has 3 to 6 digits, and one that's handed to a party has as many as the padlock has dials.
- A change can be handed to an approved party up to their first day. Before that day, they can hand it back or a warden can take it back.
- Nobody can say that a code was set before the trip's first day, and a party can only say so if one of them has revealed it.
- Canceling a trip before its first day ends its change as not set. After that, the change waits for a report.
- A warden can reopen the latest report, which makes the change unconfirmed again, and can record a change that they made in person.
- A party counts as past visitors from the day after their trip, whether or not they revealed the code. If one of them knows it, they all do. A trip that's canceled on or after its first day counts as a visit.
- The forecast of the count after a change goes by who has seen the new code so far. It rises if an earlier party then reveals both.
- Huts with the same count are ranked by the age of their code, oldest first.
- Wardens are mailed each request. A party is mailed when their trip is decided or canceled, when a change is handed to them, is off for any reason or is on again, when the code that they saw may no longer work, and every two days while they owe a report. No mail has a code in it, and one that's held up is dropped if it's no longer true.
- Only a warden can change someone's name. A member who's disabled still counts as knowing what they knew.
