# Notes

## Open questions
None.

## Rules that always hold
Who may see and do what:
- A **visitor** sees only the sign-in form. Nobody joins without an invitation.
- A **member** sees the huts, the other members' names, and the trips that they're on. They can ask for a trip, change or cancel one that they lead, leave one that they don't, reveal the codes for their own approved trip, and report on a lock change that their party has.
- A **warden** is a member who also sees every trip, the ranking, who knows each code, and the working codes. They add huts, decide on requests and proposals, hand out and pass on lock changes, correct the register, and invite or disable members.
- An **admin** is a warden who also gives out roles.

Trips:
- Nobody asks for a trip in someone else's name, or for days that have passed.
- A new request covers at most 21 days, counting both ends, and begins at most 365 days from today.
- Only a warden approves or declines a trip, and only its leader or a warden cancels it.
- A trip's hut and leader never change, and a trip is never deleted.
- A trip that was declined or canceled stays that way, and a visit that's over can't be canceled.

Changing a trip:
- Nobody gets a code through days or a place in a party that a warden hasn't seen and approved.
- No change to a trip takes anyone off a hut's count, or erases the record of who saw a code.
- No change to a trip's days or party ends or confirms a lock change.
- Only its leader changes a trip's days and party, and only while it's waiting or approved, and isn't over. A companion can only take themselves off it.
- Once an approved trip has begun, today included, its first day stays and nobody comes off its party.
- Someone who is named only in a proposal, or has come off a party, sees nothing of that trip.

Codes:
- A member sees a hut's codes only for their own approved trip, and not after its last day.
- While a change is unconfirmed, they get both the old code and the new one.
- A party is told when a code that it was shown may no longer open the hut, whoever in it looked.
- Nobody is shown a code without the register recording it, and that record is never erased.
- Past visitors count as knowing the code until a change is confirmed.
- No combination that a hut has ever had is accepted there as a new one, even one that was handed out and never set. A correction isn't a reuse.

Lock changes:
- Only a warden gives a hut a new combination.
- A hut has at most one unconfirmed change.
- A change isn't handed or passed to a party if another approved trip to that hut has begun, today included, and its last day is on or after that party's first.
- Before its party's first day, a change isn't reopened if a party that's out would stop a hand-out to them.
- A party that's out never stops the register from saying what may already be on the lock.
- Only a warden passes a change on, and only before its party's first day.
- Passing a change on doesn't alter which codes any party gets.
- Only the party that has a change, or a warden, says how it went.
- A change that may be on the lock is never dropped without someone saying how it went.
- A report stands until a warden reopens it or corrects the register.
- Until a canceled trip's first day, its change can't be reopened.
- Reports and reopenings go by the first day of the last party to have the change, as their trip now stands, even if it was taken back.

Corrections:
- If a party may have put a code on the lock, a warden can always get that code to the next party.
- Only a warden corrects the register, and a correction erases no history and drops no unconfirmed change.
- After a correction, parties get the corrected code and every past visitor who knows it counts, until another code is confirmed.

## Other rules
- Days are New Zealand's, wherever the server or the reader is.
- A party can reveal the codes from approval until the end of their last day. A request that nobody has decided by then lapses.
- Nobody can ask for days at a hut where they already lead a trip, but being named in another's party doesn't stop them.
- There's no limit on how many trips someone asks for. A request that's too long or too far ahead is refused with the limit beside its field, and a trip that was saved before those limits may exceed them.
- A companion doesn't have to agree. Two members may have the same name, and the picker doesn't tell them apart.
- A changed trip has to meet the rules for a new request, apart from shrinking at a closed hut, and never clashes with itself. One that has begun keeps its first day even if that's past, keeps a companion who has since been disabled, and can end today at the earliest. A change that changes nothing is refused.
- A waiting request changes at once. For an approved trip it's a proposal, which its party and the wardens see, and the trip stands as it was until that's approved. A proposal holds no days against the leader's other requests.
- A trip has one proposal at most. Its leader can replace or withdraw it, and it lapses when the trip as it stands is over or canceled.
- A companion can leave a waiting request, or an approved trip that hasn't begun, at once. That takes them off any proposal too, and ends one that has nothing left to change. A leader's form that was opened earlier doesn't put them back unasked.
- Proposals are under Requests and in its badge, with what would change and how full the hut would be. The rules for asking are checked again on approval, and a refusal leaves the proposal waiting.
- A decision on a request or a proposal is refused if the trip has changed since the warden's screen was drawn, even if it has changed back.
- A trip's page lists each change to its days or party, with who and when. It also lists each proposal that was declined, and has the warden's reply beside each decision.
- A warden may see codes without a trip, and approve their own trips. Their looks are recorded and listed, but aren't counted as visits. "Look again" is only offered while their look is out of date.
- Bunks don't limit approvals. The warden is only shown how full the hut would be on its busiest day, with each person counted once.
- A closed hut takes no new requests or approvals, but its approved trips go ahead. A change that adds no day and no person to the trip as it stands can still be asked for and approved there. A waiting request can shrink too, but isn't approved until the hut opens.
- No two huts share a name, and capitals or extra spaces don't make one different.
- A combination has 3 to 6 digits, and one that's handed to a party has as many as the padlock has dials.
- Two huts may have the same combination, and one hut's visitors aren't counted as knowing the other's.
- A change can be handed to an approved party up to their first day. Before that day, they can hand it back or a warden can take it back.
- If a party that's out stops another being handed a change, the dialog says who is out and until when, and an old screen is refused in the same words. The ranking's next party is the first that can be chosen. "Reopen" is still offered while a party that's out stops it, and its refusal says who is out and until when. A party that's out never blocks a report, a correction, a warden's own change, or a reopening from its party's first day on.
- A party that's out may stay on into another party's lock change, and can reveal the codes until their new last day.
- A warden can pass an unconfirmed change to any other party at that hut that could be handed one, including one that had it before. It keeps its digits, so nobody has to look again. It's then the new party's to hand back or report on, and nothing that happens to the first party's trip moves or ends it. If the first party sets it anyway and it ends as not set, a correction puts the register right, even while a party that's out stops a reopening.
- The first party's page says that the change has gone to another party, however it then ends, until they're given it back or handed another. The lock's history keeps the hand-out, and has who passed it on, when, and from which party to which.
- Passing a change on is refused, with the reason, if it has ended or changed hands since the warden's screen was drawn, even if it has since been reopened or passed back. Taking it back from such a screen still works, and tells the party that now has it.
- Moving the first day of a party with an unconfirmed change can't be approved if another party that's out would stop a hand-out for that day. The refusal says who is out and until when.
- Nobody can say that a code was set before the trip's first day, and a party can only say so if someone who's still in it has revealed it.
- Whenever a party would need to look again had its leavers stayed, it's mailed, and the warden sees that it needs to, until someone still in it reveals the codes. Otherwise, whether it has looked or is up to date goes by those still in it. A member's own reminder to look again goes by their own look.
- Canceling a trip before its first day ends its change as not set. After that, the change waits for a report.
- A warden can reopen the latest report, which makes the change unconfirmed again. Everyone who had revealed a code then has to look again, unless the reopening is from before this rule. A warden can also record a change that they made in person.
- To correct the register, a warden picks which of the hut's codes is really on the lock, and gives a reason that isn't blank. Like any note, it has up to 500 characters. The choices say when and by whom each code was to be set, and show no digits.
- They may pick a retired code, or one that ended as not set once the first day of any party that had it has come, but not the confirmed code or an unconfirmed one. That goes by their trips as they now stand, even a canceled one, and the choice names each of those parties, the earliest first.
- That code becomes the confirmed one, with its number of dials, and the one that it replaces stops working. One that ended as not set dates from the earliest of those first days, and one that was reported as set keeps its original age. Everyone who had revealed a code has to look again, even if they once saw this one.
- An unconfirmed change stays open through a correction, with the corrected code as its old code. If the two differ in length, the correction is refused until that change has ended.
- A correction is refused if another code was confirmed after the warden's screen was drawn. They can send it again once they've seen that.
- A correction counts as a confirmation, and another can follow it. It overrules earlier reports, which stay in the history but can't be reopened. Later reports can be. The history shows who corrected it, to which code, when and why.
- If a correction says the opposite of the report on a party's change, their trip's page says that the register was corrected, in place of how the change went.
- Past visitors know a corrected code if they saw it, or have stayed since it may first have been on the lock, including while the register was wrong.
- A party counts as past visitors from the day after their trip, whether or not they revealed the code. If one of them knows it, they all do. A trip that's canceled on or after its first day counts as a visit.
- Someone who leaves a party or is dropped counts from then on for each code that it knew, even if they rejoin, and for no later one. They're listed as having left the party. Those who remain, and anyone who's added, know what the leaver revealed.
- Someone who saw a code and then canceled counts. Guests, and visits from before the register began, don't.
- A confirmed change needn't bring the count to zero. The party that set the new code knows it, and so does any party that was shown it, or was at the hut once it may have been on the lock.
- The forecast of the count after a change goes by who has seen the new code so far. It rises if an earlier party then reveals both.
- Huts with the same count are ranked by the age of their code, oldest first.
- Wardens are mailed each request. A party is mailed when their trip is decided or canceled, when a change is handed or passed to them, goes to another party, is off for any reason or is on again, when the code that they saw may no longer work, and every two days while they owe a report. No mail has a code in it, and one that's held up is dropped if it's no longer true, or is for a party that its reader has since come off.
- Mail that's still true arrives after an outage of up to 30 days, as do invitations and links for a forgotten password. An invitation still expires a week after it was made, and isn't sent after that. Every reminder to report that was held up is sent, if the report is still owed.
- Wardens are also mailed each proposal, and a party each decision on one. An approval is mailed to anyone it adds or drops, and someone who's dropped isn't told the new days. A leader is mailed when a companion leaves. Nobody is mailed when a leader changes a waiting request.
- Only a warden can change someone's name. A member who's disabled still counts as knowing what they knew.
