# Notes

## Open questions
- **Should a reopening tell every party to look again, as a correction does?** Today it tells only those who haven't seen both codes. A party that saw both, and crossed one out after the report, isn't told, though their page shows both again.

## Rules that always hold
Who may see and do what:
- A **visitor** sees only the sign-in form. Nobody joins without an invitation.
- A **member** sees the huts, the other members' names, and the trips that they're on. They can ask for a trip, cancel one that they lead, reveal the codes for their own approved trip, and report on a lock change that their party was given.
- A **warden** is a member who also sees every trip, the ranking, who knows each code, and the working codes. They add huts, decide on requests, hand out lock changes, correct the register, and invite or disable members.
- An **admin** is a warden who also gives out roles.

Trips:
- Nobody asks for a trip in someone else's name, or for days that have passed.
- A new request covers at most 21 days, counting both ends, and begins at most 365 days from today.
- Only a warden approves or declines a trip, and only its leader or a warden cancels it.
- A trip's hut, days and party never change, and a trip is never deleted.
- A trip that was declined or canceled stays that way, and a visit that's over can't be canceled.

Codes:
- A member sees a hut's codes only for their own approved trip, and not after its last day.
- While a change is unconfirmed, they get both the old code and the new one.
- Nobody is shown a code without the register recording it, and that record is never erased.
- Past visitors count as knowing the code until a change is confirmed.
- No combination that a hut has ever had is accepted there as a new one, even one that was handed out and never set. A correction isn't a reuse.

Lock changes:
- Only a warden gives a hut a new combination.
- A hut has at most one unconfirmed change.
- A change isn't handed to a party if another approved trip to that hut has begun, today included, and its last day is on or after that party's first.
- Only the party that was given a change, or a warden, says how it went.
- A change that may be on the lock is never dropped without someone saying how it went.
- A report stands until a warden reopens it or corrects the register.
- Until a canceled trip's first day, its change can't be reopened.

Corrections:
- Only a warden corrects the register, and a correction erases no history and drops no unconfirmed change.
- After a correction, parties get the corrected code and every past visitor who knows it counts, until another code is confirmed.

## Other rules
- Days are New Zealand's, wherever the server or the reader is.
- A party can reveal the codes from approval until the end of their last day. A request that nobody has decided by then lapses.
- To change a trip's days or party, cancel it and ask again. Nobody can ask for days at a hut where they already lead a trip, but being named in another's party doesn't stop them.
- There's no limit on how many trips someone asks for. A request that's too long or too far ahead is refused with the limit beside its field, and a trip that was saved before those limits may exceed them.
- A companion doesn't have to agree, and can't leave a party. Two members may have the same name, and the picker doesn't tell them apart.
- A warden may see codes without a trip, and approve their own trips. Their looks are recorded and listed, but aren't counted as visits.
- Bunks don't limit approvals. The warden is only shown how full the hut would be on its busiest day, with each person counted once.
- A closed hut takes no new requests or approvals, but its approved trips go ahead. No two huts share a name, and capitals or extra spaces don't make one different.
- A combination has 3 to 6 digits, and one that's handed to a party has as many as the padlock has dials.
- Two huts may have the same combination, and one hut's visitors aren't counted as knowing the other's.
- A change can be handed to an approved party up to their first day. Before that day, they can hand it back or a warden can take it back.
- If a party that's out stops another being handed a change, the dialog says who is out and until when, and an old screen is refused in the same words. The ranking's next party is the first that can be chosen. A party that's out never blocks a report, a reopening, a correction or a warden's own change.
- Nobody can say that a code was set before the trip's first day, and a party can only say so if one of them has revealed it.
- Canceling a trip before its first day ends its change as not set. After that, the change waits for a report.
- A warden can reopen the latest report, which makes the change unconfirmed again, and can record a change that they made in person.
- To correct the register, a warden picks which of the hut's codes is really on the lock, and gives a reason that isn't blank. Like any note, it has up to 500 characters. The choices say when and by whom each code was to be set, and show no digits.
- They may pick a retired code, or one that ended as not set once its party's first day has come, but not the confirmed code or an unconfirmed one.
- That code becomes the confirmed one, with its original age and its number of dials, and the one that it replaces stops working. Everyone who had revealed a code has to look again, even if they once saw this one.
- An unconfirmed change stays open through a correction, with the corrected code as its old code. If the two differ in length, the correction is refused until that change has ended.
- A correction is refused if another code was confirmed after the warden's screen was drawn. They can send it again once they've seen that.
- A correction counts as a confirmation, and another can follow it. It overrules earlier reports, which stay in the history but can't be reopened. Later reports can be. The history shows who corrected it, to which code, when and why.
- If a correction says the opposite of the report on a party's change, their trip's page says that the register was corrected, in place of how the change went.
- Past visitors know a corrected code if they saw it, or have stayed since it may first have been on the lock, including while the register was wrong.
- A party counts as past visitors from the day after their trip, whether or not they revealed the code. If one of them knows it, they all do. A trip that's canceled on or after its first day counts as a visit.
- Someone who saw a code and then canceled counts. Guests, and visits from before the register began, don't.
- A confirmed change needn't bring the count to zero. The party that set the new code knows it, and so does any party that was shown it, or was at the hut once it may have been on the lock.
- The forecast of the count after a change goes by who has seen the new code so far. It rises if an earlier party then reveals both.
- Huts with the same count are ranked by the age of their code, oldest first.
- Wardens are mailed each request. A party is mailed when their trip is decided or canceled, when a change is handed to them, is off for any reason or is on again, when the code that they saw may no longer work, and every two days while they owe a report. No mail has a code in it, and one that's held up is dropped if it's no longer true.
- Only a warden can change someone's name. A member who's disabled still counts as knowing what they knew.
