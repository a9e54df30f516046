# Reviews

## What's still open
The reviews below are as they were written. Their other bugs have been fixed, and NOTES.md has what the owner decided.
- On a phone, a badge on the roll covers the end of the role (the second review's bug 3).
- An invitation names neither the club nor the ballot (its point 4).
- In a wide window that's scrolled to the foot of a long "Your days", typing 0 and clicking Save removes the row and moves Save, so the click can miss. The page then says that the changes aren't saved, and a second click saves them.

## 2027-01-08, at fa865b4
A second review of the same code, which looked where the one below didn't. That one's bugs and points are all still open. This found three more small bugs, and again nothing wrong in the count, the allowances or the credits.

### Bugs
**1. After a relay outage, "ballot withdrawn" is mailed after the replacement's "voting is open".**
- **Input:** the relay is down. "Autumn aeration" is withdrawn with the reason "The dates were wrong". Thirty seconds later it's opened again, with the same title and new dates. The relay is back 30 seconds after that.
- **Right answer:** a member's last letter mustn't tell them that the ballot is off while it's open. One who believes that doesn't vote, and loses their carried points, unless the reminder brings them back on the last day.
- **What it did:** 37 of 40 people got "voting is open", and then "Autumn aeration. This ballot has been withdrawn: The dates were wrong". Only the number in the link shows that these are two ballots. With the relay back after 10 or 90 seconds it was 27 and 33 of 40, and with no outage, none.

**2. A ballot that's started as practice can open as a real one.**
- **Input:** the sample is loaded, and its last ballot has been counted. Under the banner "every ballot is only practice", the greenkeeper presses "Open voting…" on a draft called "Just a test". While its question is on his screen, the secretary clears the sample. He then confirms.
- **Right answer:** he's stopped once and told that it would now be real, as he is if the draft has changed meanwhile. A real ballot is mailed to everyone, and can never be erased.
- **What it did:** "Just a test" opened as the club's real Ballot No. 1, and all 103 people were mailed. Loading the sample was refused from then on.

**3. On a phone, a badge on the roll covers the end of the role.**
- **Input:** the secretary opens Club in Chromium, 390 pixels wide, with one member invited and one disabled.
- **Right answer:** "Member", and then the badge.
- **What it did:** both rows read "Membe", with "Invited" or "Disabled" drawn over the last letter.

### For the owner to decide
Each of these was tried.
1. **Closing the browser doesn't sign a member out.** Ann saved 37 points and quit Chromium. When it was started again, the first screen was her paper, ready to be read or changed. A sign-in lasts 30 days, and there's no choice of a shorter one for the clubhouse's shared computer.
2. **Someone whose invitation has lapsed is called to vote, and can't.** An invitation lasts a week. In a two-week ballot, Ann got the reminder, but her link was refused and "Forgot your password?" sent nothing. She has under a day to be invited again, and the roll still says just "Invited". Disabling and enabling an invitee ends their link in the same way.
3. **A disabled secretary's invitations still work.** One invited a second address as secretary, and was then disabled. The link still set that account's password, and it kept its role. The roll lists the account, but doesn't say who invited it.
4. **An invitation doesn't say what it's for.** Its subject is "You're invited", and its text is a link and "To choose a password…". It names neither the club nor the ballot, and tells anyone who didn't expect it to ignore it.

### What was tried
All of this was on the committed code, with the built server and Chromium, or in scenes where days had to pass.
- **Accounts.** Inviting twice, inviting a member or an applicant, applying while invited, and changing an invitee's role. A double click on Admit. Roles that change under an open paper. A session that ends over unsaved points, followed by the same member or another. Signing out with unsaved points.
- **Secrecy.** The screens that the server draws, and its live updates, as a visitor, an applicant, a member and the greenkeeper. Ids and headers, for a count of saves. After a sign-out, a search of the browser's profile and its autofill found no paper. The greenkeeper's queries took the same time with 0 papers and with 99, to within the noise of about 0.2 ms.
- **Drafts and the paper.** Reload and Back in a draft, two people editing one, and a draft that's changed or opened under the other's screen. Two devices on one paper, going offline over closing, six browser languages, and plain HTTP under a local network's name. On a slow first load, presses are dropped until the script has come, but the buttons are dimmed until then.
- **Size.** With 5,002 people, a ballot opened in 34 ms and each was mailed once. Spreading points over six dates of 42 days took under 0.2 s.
- **The data folder.** A second server on it, a damaged log and a missing one were all refused, and a link to it worked. A log that was cut short after a kill lost its last change, and the server's log said that it had been cut.

## 2027-01-08, at f1060ff
Two small bugs. Nothing was found wrong in the count, the allowances, the credits or who can see a paper.

### Bugs
**1. The paper says "Saved" beside a number that isn't, and leaving then loses it with no warning.**
- **Input:** Ann has saved 5 points on 7 September. Under "Your days" she types 40 for that day, and leaves the cursor in the field. Then she reloads, or goes Back.
- **Right answer:** "Your changes aren't saved yet", and a question before she leaves. That's what she gets if she presses Tab first. A member goes by that line to know that the paper on the screen is the one that counts.
- **What it did:** ten seconds later the field showed 40, and the line was still a green "Saved. You can revise it until closing." Reload and Back both left without asking, and her paper still had 5.

**2. "Voting is open" can be mailed after voting has closed.**
- **Input:** a ballot opens while the relay is down. The server stops before the relay is back, and both return after the closing time.
- **Right answer:** each person gets just the result. The opening letter calls them to a vote that's over, and gives a closing time that's past.
- **What it did:** in a scene, all 3 people were mailed "Greens aeration: voting is open" two hours after closing, and then the result. On the built server, 4 of 21 were, in each of three runs.

### For the owner to decide
Each of these was tried. All but the second are already named in README.md or NOTES.md, at least in part.
1. **Members who have voted are reminded too,** though the ticket asks to remind those who haven't. All five who had saved a paper got one. See the open question in NOTES.md.
2. **A relay that's down for three days loses the opening letter.** After an outage of 80 hours nobody got it, though voting had two weeks to run. The result, a withdrawal and an amendment wait in the same queue. NOTES.md says that everyone is mailed, and gives no such limit.
3. **A reminder can be lost for good.** A relay that hung up on each letter for 20 seconds cost 1 of 201 members theirs. Only the log says so, and there's no way to send it again.
4. **Restoring a backup repeats the reminders** that went after it was taken.
5. **Five papers don't hide one from the other four.** The secretary and three accounts of their own each put 1 point on 6 September. The notice's costs of 41 and 63 then showed that Ann had put 37 and 63 in the two periods. Four ordinary members could do the same.
6. **A ballot that's opened by mistake settles the last one's credits,** even if it's withdrawn at once. The work was then moved onto Ann's 63-point day, and her credit stayed at 37.
7. **The server's log shows who has saved a paper, and when,** while voting is open.

### What was tried
- **The built server, with a scripted relay and 200 to 400 members.** Addresses that are refused, deferred or hang, among good ones; a relay that's slow, out of order or hangs up; a deploy and a kill as the reminders go; and `SMTP=log`. Apart from item 4, nobody got two reminders. To save waiting, a scratch build with no 48-hour minimum opened these ballots, and the committed build then ran on its data.
- **Requests.** A visitor, one idempotency key from two members, 20 saves at once, two secretaries demoting each other, extreme ballot numbers and dates, a paper of 20,000 days, and a kill after saving. Titles and reasons with line breaks, lone dots, NULs and emoji, and odd addresses.
- **Secrecy.** The greenkeeper's open page was sent nothing while a member saved five times. On a shared browser, nothing of Ann's showed after she signed out, whether by Back, in a second tab or once Bo signed in. How long replies take wasn't measured.
- **The page.** Late and lost saves, a save from another device, a ballot replaced under an unsaved paper, amending twice, printing, random steps, and closing times at a change of the clocks and in four time zones.
