# Notes

## Open questions
None.

## Rules that always hold
Who may see and do what:
- A **visitor** sees only the sign-in form. Nobody joins without an invitation.
- A **member** sees the huts, the other members' names, and the trips that they're on. Someone who is named only in a proposal, or has come off a party, sees nothing of that trip.
- A **warden** is a member who also sees every trip, the ranking, who knows each code, and the working codes. Wardens add huts, and invite, rename or disable members.
- An **admin** is a warden who also gives out roles.

Trips:
- Nobody asks for a trip in someone else's name, or for days that have passed. A new request covers at most 21 days, counting both ends, and begins at most 365 days from today.
- Only a warden approves or declines a trip, and only its leader or a warden cancels it.
- A trip's hut and leader never change, and a trip is never deleted. One that was declined or canceled stays that way, and a visit that's over can't be canceled.
- Only its leader changes a trip's days and party, and only while it's waiting or approved, and isn't over. A companion can only take themselves off it.
- Once an approved trip has begun, today included, its first day stays and nobody comes off its party.
- No change to a trip takes anyone off a hut's count, or erases the record of who saw a code.
- No change to a trip's days or party ends or confirms a lock change.

Codes:
- A member sees a hut's codes only for their own approved trip, and not after its last day. While a change is unconfirmed, they get both the old code and the new one.
- Nobody gets a code through days or a place in a party that a warden hasn't seen and approved.
- Nobody is shown a code without the register recording it, and that record is never erased. No mail has a code in it.
- A party is told to look again when a code that it was shown may no longer open the hut, whoever in it looked. After a reopening or a correction that's everyone who had revealed one, even if they once saw the code that's back.
- Past visitors count as knowing the code until a change is confirmed.
- No combination that a hut has ever had is accepted there as a new one, even one that was handed out and never set. A correction isn't a reuse.

Lock changes:
- Only a warden gives a hut a new combination, and a hut has at most one unconfirmed change.
- No party is sent to change the lock while another is out at that hut until their first day or later. That stops a hand-out, a passing on, moving the first day of a party with an unconfirmed change, and a reopening before that day. It never stops the register from saying what may already be on the lock: a report, a correction, a warden's own change, or a reopening from that day on.
- Only a warden passes a change on, and only before its party's first day. That doesn't alter which codes any party gets. From then on the change goes by the new party's trip alone, as it now stands, even if the change is taken back.
- Only the party that has a change, or a warden, says how it went. A change that may be on the lock is never dropped without someone saying so.
- A report stands until a warden reopens it or corrects the register. Until a canceled trip's first day, its change can't be reopened.

Corrections:
- If a party may have put a code on the lock, a warden can always get that code to the next party.
- Only a warden corrects the register, and a correction erases no history and drops no unconfirmed change.
- After a correction, parties get the corrected code and every past visitor who knows it counts, until another code is confirmed.

## Other rules
Huts and people:
- Days are New Zealand's, wherever the server or the reader is.
- No two huts share a name, and capitals or extra spaces don't make one different. Two members may, and the picker doesn't tell them apart.
- A combination has 3 to 6 digits. Two huts may have the same one, and one hut's visitors aren't counted as knowing the other's.
- A warden may see codes without a trip, and approve their own trips. Their looks are recorded and listed, but aren't counted as visits.

Trips:
- A request that's too long or too far ahead is refused with the limit beside its field. One that nobody has decided by the end of its last day lapses.
- A companion doesn't have to agree, and being named in another's party doesn't stop them asking for those days.
- Bunks don't limit approvals. The warden is only shown how full the hut would be on its busiest day, with each person counted once.
- A closed hut takes no new requests or approvals, but its approved trips go ahead. A change that adds no day and no person can still be asked for and approved there. A waiting request can shrink too, but isn't approved until the hut opens.
- A waiting request changes at once. For an approved trip, a leader's change is a *proposal*, and the trip stands as it was until that's approved. A change that changes nothing is refused. A trip that has begun can end today at the earliest, and keeps a companion who has since been disabled.
- A trip has one proposal at most, which its party sees and its leader can replace or withdraw. It holds no days against the leader's other requests, and lapses when the trip as it stands is over or canceled.
- Proposals are under Requests and in its badge, with what would change and how full the hut would be. One whose approval is refused goes on waiting.
- A decision on a request or a proposal is refused if the trip has changed since the warden's screen was drawn, even if it has changed back.
- A companion leaves at once, with no approval. That takes them off any proposal too, and ends one that has nothing left to change. A leader's form that was opened earlier doesn't put them back unasked.
- A trip's page lists each change to its days or party, with who and when. It also lists each proposal that was declined, and has the warden's reply beside each decision.

Lock changes:
- A change can be handed to an approved party up to their first day, and has as many digits as the padlock has dials. Before that day, they can hand it back or a warden can take it back.
- When a party that's out stops something, the refusal says who is out and until when. The dialog for choosing a party says the same, and the ranking's next party is the first that can be chosen. "Reopen" is offered regardless.
- A change can be passed to any other party at that hut that could be handed one, even one that had it before. That's refused, with the reason, if it has ended or changed hands since the warden's screen was drawn, even if it has since been reopened or passed back. The first party's page then says that it has gone to another party, however it ends, until they're given it back or handed another. The lock's history keeps the hand-out, and has who passed it on, when, and between which parties.
- Whether a party has looked or is up to date goes by those still in it. But if it would need to look again had its leavers stayed, it's mailed and shown to the warden that way, until someone still in it reveals the codes. A member's or a warden's own "Look again" goes by their own look.
- A warden can record a change that they made in person, perhaps on a new padlock. Its day can't be after today, or before the day that the confirmed code dates from.

Corrections:
- A correction needs a reason that isn't blank. Like any note, it has up to 500 characters. The history shows who corrected the register, to which code, when and why.
- The choices are the retired codes, and those that ended as not set once the first day of any party that had them has come, going by their trips as they now stand, even a canceled one. Each says when and by whom it was to be set, with the earliest party first, and shows no digits.
- The chosen code brings back its number of dials. One that ended as not set dates from the earliest of those first days, and one that was reported as set keeps its original age.
- An unconfirmed change has the corrected code as its old code. If the two differ in length, the correction is refused until that change has ended.
- A correction counts as a confirmation, and another can follow it. It's refused if another code was confirmed after the warden's screen was drawn, and they can send it again once they've seen that.
- It overrules earlier reports, which stay in the history but can't be reopened. If it says the opposite of a party's report, their trip's page says that the register was corrected, in place of how the change went.

The count:
- A party counts from the day after their trip, and if one of them knows a code, they all do. A trip that's canceled on or after its first day counts as a visit, and so does a stay while the register was wrong.
- Someone who leaves a party or is dropped counts from then on for each code that it knew, even if they rejoin, and for no later one. They're listed as having left the party. Those who remain, and anyone who's added, know what the leaver revealed.
- A member who's disabled still counts. Guests, and visits from before the register began, don't.
- The forecast of the count after a change goes by who has seen the new code so far. It rises if an earlier party then reveals both.
- Huts with the same count are ranked by the age of their code, oldest first, and then by name, ignoring capitals and accents.

Mail:
- Wardens are mailed each request and each proposal. A party is mailed when their trip or a proposal for it is decided, and when it's canceled. An approval is also mailed to anyone it adds or drops, and someone who's dropped isn't told the new days. A leader is mailed when a companion leaves, and nobody when a leader changes a waiting request.
- A party is mailed when a change is handed or passed to them, goes to another party, is off for any reason or is on again, when they need to look again, and every two days while they owe a report.
- Mail that's held up is dropped if it's no longer true, or is for a party that its reader has since come off. Every reminder to report that was held up is sent, if the report is still owed.
