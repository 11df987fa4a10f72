# Reviews

## 8 January 2027, at a00a092
I found four small bugs. None of them leaks a code, loses data or miscounts. The first three questions below matter more, since each can lock a party out.

Each case starts on 1 March 2027. Wiremu is the warden, Kea Hut opens with 4071, and trips are approved and solo unless it says otherwise.

### What I tried
- **The built server, with a local mail relay:** a stranger and a member on others' trips and on wardens' calls, eight hand-outs and eight passings at once, a kill and restart, and the same call again after it. Also dates at and past each limit, code numbers that don't exist, and hut names with macrons, emoji and line breaks. No digits reached the log or the mail. With 1,800 trips at one hut and 315 members, each list took under 0.2 s.
- **The page, in scenes:** old and offline screens, dialogs left open while the change or the party moved, reloading half-filled forms, a tab left open past the last day, a demoted warden and a dropped companion with codes showing, held-up mail, and six-digit codes on a narrow phone.

### Bugs, worst first
1. **A correction from an old screen overrules two newer ones.**
   - Input: Wiremu records 2958 as his own change. An admin opens "Correct the register", picks the 1st code, and loses their connection. Wiremu corrects the register to the 1st code, and then back to the 2nd. The admin presses "Correct it", and their connection returns.
   - Right answer: refused. NOTES.md says "A correction is refused if another code was confirmed after the warden's screen was drawn", and that a correction counts as a confirmation. A tab that stays connected is refused.
   - What it did: saved it with no warning, so 4071 became the confirmed code, though the latest word was that the lock is on 2958.
2. **A warden's codes always come with "Look again".**
   - Input: Wiremu opens Kea Hut in the register, and presses "Reveal the code".
   - Right answer: 4071 and "Hide". Everywhere else, "look again" means that the code you saw may no longer work, and the server says that he's up to date.
   - What it did: showed "Look again" under 4071, and under both codes during a change. Pressing it changes nothing. It's the same in Chromium and in the simulated browser.
3. **A held-up "look at the code again" is sent when it's no longer true.**
   - Input: Bo (13–14 March) reveals 4071. The mail relay goes down. Wiremu hands 2958 to Ann (6–7 March), and takes it back 20 minutes later. The relay comes back.
   - Right answer: no mail to Bo. NOTES.md says that mail that's held up "is dropped if it's no longer true". 4071 is the only code, and Bo is up to date on his page and on Wiremu's.
   - What it did: mailed him "The code that you saw may no longer open the hut."
4. **A refusal at a closed hut shows an internal name.**
   - Input: Ann's trip is 6–8 March, and Wiremu closes the hut. In "Change days or party" she proposes 7–9 March, as in the ticket's case 7.
   - Right answer: "That hut is closed to new trips." Her form has no field for a hut.
   - What it did: showed "Hut id: That hut is closed to new trips."

### For the owner to decide
The program does each of these today, and NOTES.md allows it or is silent.
1. **If the first party sets a change after it's passed on, should a warden be able to say so?** Ann (6–7 March) reveals 2958. On 5 March Wiremu passes it to Bo (27–28 March). Suppose that she misses the mail, and sets it. On 8 March her report is refused, and so is Wiremu's. Bo then cancels, and Cy (13–14 March) is given only 4071. Reopening, correcting the register and recording 2958 are all refused, the first two until 27 March. That day could be a year away.
2. **Should a party be told to look again if the one who revealed its code has left?** Bo reveals 4071 for Ann's party (13–14 March), tells her, and leaves. Wiremu hands 2958 to Cy (6–7 March). Ann gets no mail and no reminder. The register lists her as knowing the code, and her party as "Hasn't looked yet".
3. **Should reopening a change before its first day warn of a party that's out?** Ann (6–7 March) is handed 2958, and it's taken back. Cy (2–10 March) sets out with only 4071. On 3 March a hand-out to Ann is refused because of Cy, but "Reopen" works, doesn't mention Cy, and mails Ann to change the lock. Cy is mailed too, but may have no signal.
4. **Should calling off a change be refused once it has changed hands?** Ann (6–7 March) has 2958, and is also a companion of Bo's (13–14 March). Wiremu passes it to Bo. "Hand it back", on an old screen of her own trip, then ends Bo's change, while her page says only that it has gone to another party. A warden's open "Take it back" dialog ends it too, and doesn't name the party.
5. **Should a party be offered for a change if all of it has left the club?** After Ann (6–7 March) is disabled, her trip is still the ranking's "Next party", and can be handed a change. She can't sign in to see it.
6. **Should the history give a party's days?** A change that's passed between two of Ann's trips reads "passed the change from Ann's party to Ann's party".
