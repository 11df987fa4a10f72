# Reviews
Each review is as it was written. Since then, the first review's bug 2 and questions 1 to 3 have been mended, and so has the second's bug 1. The owner has left the other questions as the program has them. The first review's bugs 1, 3 and 4, and the second's bugs 2 and 3, are still open.

## 8 January 2027, at a00a092
I found four small bugs. None of them leaks a code, loses data or miscounts. The first three questions below matter more, since each can lock a party out.

Each case starts on 1 March 2027. Wiremu is the warden, Kea Hut opens with 4071, and trips are approved and solo unless it says otherwise.

### What I tried
- **The built server, with a local mail relay:** a stranger and a member on others' trips and on wardens' calls, eight hand-outs and eight passings at once, a kill and restart, and the same call again after it. Also dates at and past each limit, code numbers that don't exist, and hut names with macrons, emoji and line breaks. No digits reached the log or the mail. With 1,800 trips at one hut and 315 members, each list took under 0.2 s.
- **The page, in scenes:** old and offline screens, dialogs left open while the change or the party moved, reloading half-filled forms, a tab left open past the last day, a demoted warden and a dropped companion with codes showing, held-up mail, and six-digit codes on a narrow phone.

### Bugs, worst first
1. **A correction from an old screen overrules two newer ones.**
   - Input: Wiremu records 2958 as his own change. An admin opens "Correct the register", picks the 1st code, and loses their connection. Wiremu corrects the register to the 1st code, and then back to the 2nd. The admin presses "Correct it", and their connection returns.
   - Right answer: refused. NOTES.md says "A correction is refused if another code was confirmed after the warden's screen was drawn", and that a correction counts as a confirmation. A tab that stays connected is refused.
   - What it did: saved it with no warning, so 4071 became the confirmed code, though the latest word was that the lock is on 2958.
2. **A warden's codes always come with "Look again".**
   - Input: Wiremu opens Kea Hut in the register, and presses "Reveal the code".
   - Right answer: 4071 and "Hide". Everywhere else, "look again" means that the code you saw may no longer work, and the server says that he's up to date.
   - What it did: showed "Look again" under 4071, and under both codes during a change. Pressing it changes nothing. It's the same in Chromium and in the simulated browser.
3. **A held-up "look at the code again" is sent when it's no longer true.**
   - Input: Bo (13–14 March) reveals 4071. The mail relay goes down. Wiremu hands 2958 to Ann (6–7 March), and takes it back 20 minutes later. The relay comes back.
   - Right answer: no mail to Bo. NOTES.md says that mail that's held up "is dropped if it's no longer true". 4071 is the only code, and Bo is up to date on his page and on Wiremu's.
   - What it did: mailed him "The code that you saw may no longer open the hut."
4. **A refusal at a closed hut shows an internal name.**
   - Input: Ann's trip is 6–8 March, and Wiremu closes the hut. In "Change days or party" she proposes 7–9 March, as in the ticket's case 7.
   - Right answer: "That hut is closed to new trips." Her form has no field for a hut.
   - What it did: showed "Hut id: That hut is closed to new trips."

### For the owner to decide
The program does each of these today, and NOTES.md allows it or is silent.
1. **If the first party sets a change after it's passed on, should a warden be able to say so?** Ann (6–7 March) reveals 2958. On 5 March Wiremu passes it to Bo (27–28 March). Suppose that she misses the mail, and sets it. On 8 March her report is refused, and so is Wiremu's. Bo then cancels, and Cy (13–14 March) is given only 4071. Reopening, correcting the register and recording 2958 are all refused, the first two until 27 March. That day could be a year away.
2. **Should a party be told to look again if the one who revealed its code has left?** Bo reveals 4071 for Ann's party (13–14 March), tells her, and leaves. Wiremu hands 2958 to Cy (6–7 March). Ann gets no mail and no reminder. The register lists her as knowing the code, and her party as "Hasn't looked yet".
3. **Should reopening a change before its first day warn of a party that's out?** Ann (6–7 March) is handed 2958, and it's taken back. Cy (2–10 March) sets out with only 4071. On 3 March a hand-out to Ann is refused because of Cy, but "Reopen" works, doesn't mention Cy, and mails Ann to change the lock. Cy is mailed too, but may have no signal.
4. **Should calling off a change be refused once it has changed hands?** Ann (6–7 March) has 2958, and is also a companion of Bo's (13–14 March). Wiremu passes it to Bo. "Hand it back", on an old screen of her own trip, then ends Bo's change, while her page says only that it has gone to another party. A warden's open "Take it back" dialog ends it too, and doesn't name the party.
5. **Should a party be offered for a change if all of it has left the club?** After Ann (6–7 March) is disabled, her trip is still the ranking's "Next party", and can be handed a change. She can't sign in to see it.
6. **Should the history give a party's days?** A change that's passed between two of Ann's trips reads "passed the change from Ann's party to Ann's party".

## 8 January 2027, a second look, at 17fe625
I found three more small bugs. None of them leaks a code or loses a record, but the first loses mail that's meant to keep a party from being locked out. The code is the same as in the review above, whose bugs and questions are still open. The cases start in the same way.

### What I tried
- **An upgrade:** data from the build at 343f2d9, with open and reopened changes, gave the same codes, counts and history afterward. That older build then refused the newer data, as README.md warns.
- **The data folder:** a second server on it, a link to it, a journal cut short, and DATA_THERE with no data. Nothing was lost without an error. I didn't try `stet release`, Docker or out/backup.
- **Accounts:** inviting an address twice, odd addresses, blank-looking names, a warden acting on an invited admin, a disabled person's link, and ADMIN_EMAIL set to someone who already has an account. Nobody gained a right that they shouldn't have.
- **Mail:** addresses that bounce, are full or hang didn't hold up a good one. I also tried outages of several days.
- **Chromium:** the print layout, a reader in Los Angeles, Back and other tabs after signing out, an invitation's link, the party picker by keyboard, and long text on a phone. I found no digits in the browser's files, even after a hand-out that was sent while offline.
- **Scenes:** searching the tables, typing that might carry over to another request or report, two of a party who report opposite things, and one member with two trips to a hut.

### Bugs, worst first
1. **Mail that's held up for over three days is never sent, though it's still true.**
   - Input: Bo (20–21 March) reveals 4071. The mail relay goes down, and Wiremu hands 2958 to Ann (13–14 March). The relay comes back 74 hours later, as after a long weekend.
   - Right answer: Ann is mailed to change the lock, and Bo to look again, as they are after 70 hours. NOTES.md says that both are mailed. It lets held-up mail be dropped only if it's no longer true or its reader has left the party, and gives no time limit.
   - What it did: sent neither in the following week. Bo is still out of date, but only learns that if he opens the app.
2. **A party's "set" is refused on the grounds that nobody has seen a code that its leader revealed.**
   - Input: Ann has two trips, 6–7 and 13–14 March. The first is handed 2958, and she reveals both codes on its page. Wiremu passes the change to her second trip, where his dialog says that "nobody has to look again". On 15 March she reports "set" on the second.
   - Right answer: accepted. NOTES.md asks only that "someone who's still in it has revealed it", and the register has her look. If a look is meant to count for just one trip, the refusal should say that.
   - What it did: refused, with "Nobody in your party has seen the new code. If you did set it, tell the warden." Her trip is over, so she can't reveal it there, and only a warden can confirm it.
3. **A map link in a hut's directions pushes the trip's page and its dialogs off a phone's screen.**
   - Input: Kea Hut's "Getting there" is `Map: https://maps.example.com/maps/place/Kea+Hut/@40.9123456,175.3123456,15z`. Ann is handed 2958, opens her trip in Chromium as a phone that's 390 pixels wide, and presses "Hand it back".
   - Right answer: the link wraps, and the page and the dialog fit, as they do with plain directions.
   - What it did: made the page 554 pixels wide. The dialog's warning and half of "Call it off" are past the right edge, until she scrolls sideways. The codes themselves still fit.

### For the owner to decide
1. **Should a warden be able to mend the day of their own change?** Wiremu sets 2958 on 2 March, and Bo (3 March) and Ann (6–7 March) then stay. On 10 March he records it, and enters that day by mistake. The count is 0, where it should be 2. Recording it again for 2 March is refused, and correcting the register away and back leaves it at 0.
2. **Should someone who's invited again be the same person?** Bo is invited at a mistyped address, and is named in Ann's party (1–2 March). Wiremu withdraws that invitation, and invites him at the right one. Bo then stays on 3 March. The count is 3 for two people, the list has Bo twice, and nothing marks one as withdrawn.
3. **Should the same proposal be accepted twice?** Ann proposes 8–9 March for her trip of 6–7 March. She opens "Change days or party" again, and sends it untouched. Wiremu is mailed again, and his open screen's "Approve" is refused because "this has changed", though it reads the same. NOTES.md says "A change that changes nothing is refused", which may mean only the trip as it stands.
