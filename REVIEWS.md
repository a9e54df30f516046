# Reviews

## 2027-01-08, at f1060ff
Two small bugs. Nothing was found wrong in the count, the allowances, the credits or who can see a paper.

### Bugs
**1. The paper says "Saved" beside a number that isn't, and leaving then loses it with no warning.**
- **Input:** Ann has saved 5 points on 7 September. Under "Your days" she types 40 for that day, and leaves the cursor in the field. Then she reloads, or goes Back.
- **Right answer:** "Your changes aren't saved yet", and a question before she leaves. That's what she gets if she presses Tab first. A member goes by that line to know that the paper on the screen is the one that counts.
- **What it did:** ten seconds later the field showed 40, and the line was still a green "Saved. You can revise it until closing." Reload and Back both left without asking, and her paper still had 5.

**2. "Voting is open" can be mailed after voting has closed.**
- **Input:** a ballot opens while the relay is down. The server stops before the relay is back, and both return after the closing time.
- **Right answer:** each person gets just the result. The opening letter calls them to a vote that's over, and gives a closing time that's past.
- **What it did:** in a scene, all 3 people were mailed "Greens aeration: voting is open" two hours after closing, and then the result. On the built server, 4 of 21 were, in each of three runs.

### For the owner to decide
Each of these was tried. All but the second are already named in README.md or NOTES.md, at least in part.
1. **Members who have voted are reminded too,** though the ticket asks to remind those who haven't. All five who had saved a paper got one. See the open question in NOTES.md.
2. **A relay that's down for three days loses the opening letter.** After an outage of 80 hours nobody got it, though voting had two weeks to run. The result, a withdrawal and an amendment wait in the same queue. NOTES.md says that everyone is mailed, and gives no such limit.
3. **A reminder can be lost for good.** A relay that hung up on each letter for 20 seconds cost 1 of 201 members theirs. Only the log says so, and there's no way to send it again.
4. **Restoring a backup repeats the reminders** that went after it was taken.
5. **Five papers don't hide one from the other four.** The secretary and three accounts of their own each put 1 point on 6 September. The notice's costs of 41 and 63 then showed that Ann had put 37 and 63 in the two periods. Four ordinary members could do the same.
6. **A ballot that's opened by mistake settles the last one's credits,** even if it's withdrawn at once. The work was then moved onto Ann's 63-point day, and her credit stayed at 37.
7. **The server's log shows who has saved a paper, and when,** while voting is open.

### What was tried
- **The built server, with a scripted relay and 200 to 400 members.** Addresses that are refused, deferred or hang, among good ones; a relay that's slow, out of order or hangs up; a deploy and a kill as the reminders go; and `SMTP=log`. Apart from item 4, nobody got two reminders. To save waiting, a scratch build with no 48-hour minimum opened these ballots, and the committed build then ran on its data.
- **Requests.** A visitor, one idempotency key from two members, 20 saves at once, two secretaries demoting each other, extreme ballot numbers and dates, a paper of 20,000 days, and a kill after saving. Titles and reasons with line breaks, lone dots, NULs and emoji, and odd addresses.
- **Secrecy.** The greenkeeper's open page was sent nothing while a member saved five times. On a shared browser, nothing of Ann's showed after she signed out, whether by Back, in a second tab or once Bo signed in. How long replies take wasn't measured.
- **The page.** Late and lost saves, a save from another device, a ballot replaced under an unsaved paper, amending twice, printing, random steps, and closing times at a change of the clocks and in four time zones.
