# Notes

## Open questions
None.

## Rules that must always hold

### Who may see and do what
- A **visitor** can sign in or apply for an account, and sees nothing else.
- An **applicant** sees no ballots and has no vote until the secretary admits them, so nobody gets a second allowance by signing up twice.
- A **member** reads ballots and notices, votes, and sees their own papers and points.
- The **greenkeeper** reads ballots and notices, and drafts, opens, withdraws and amends ballots. He doesn't vote.
- The **secretary** is a member who also admits people, gives out roles, names the club, loads and clears the sample club, and can stand in for the greenkeeper. They're trusted with the roll, even during voting.
- **Whoever runs the server** is trusted with its log, which shows who has saved a paper.
- A sign-in ends 30 minutes after its person last opened a screen or saved anything, on every computer. Nothing that anyone else does prolongs it.

### The ballot
- Nobody spends more points than they hold.
- Only you can change your paper, and you can until closing, but never after.
- A paper is called saved only while everything on it is what the server holds.
- Nobody sees a total before closing, not even how many have voted.
- Nobody ever sees another person's choices, not even the greenkeeper or the secretary.
- From a ballot with fewer than five papers, others learn only that there were so few, and which date won. Nobody is shown or sent any cost, the exact turnout, or whether there was a tie. That goes for a practice ballot too, and however long ago it was counted. Five stays the least for showing costs, though four voters together could learn about the fifth.
- No letter depends on the papers, beyond naming the winner.
- Every ballot that opens, practice or real, has its closing time at least 48 hours later.
- No paper is accepted with points on a day that every date spoils.
- Once voting opens, the dates, the recovery time, the closing time and the tie rule are fixed.
- Only one ballot is open at a time.
- A ballot opens as real, or as practice, only if that's what its opener confirmed.
- Each date is charged all the points in its recovery period, and the cheapest wins. The ballot's tie rule chooses between equals.
- No ballot is counted before it closes, and a result never changes.
- Spoiled points are credited exactly once, in the next ballot. However often a ballot is amended, it gives each member one credit: their points in the period that stood when the next ballot opened.
- What a member holds in a ballot never changes once it has opened.
- The sample club never mixes with real ballots. It can only be loaded before the first one. While it's loaded every ballot is practice, and can be counted early. Clearing it erases them all, with their papers, amendments and credits.

### Amendments
- Only a counted ballot can be amended, and the latest amendment stands. None is ever edited or removed, except by clearing the sample.
- An amendment changes no paper and no count, and tells nobody anything about another's paper.
- Nobody is shown or sent a total for an amended period.

### Letters
- However long letters wait, none calls a member to a vote that's over, and none about an earlier ballot's withdrawal follows a later one's opening.

### Reminders
- Everyone with a vote gets the reminder, whether or not they've voted, since no letter may depend on the papers.
- Nobody gets more than one reminder for a ballot. That matters more than reaching everyone. Restoring a backup may repeat one.
- No reminder is sent once its ballot has been withdrawn, or its closing time has come.
- A reminder changes no paper, no allowance and no closing time.

## Other rules
- When a sign-in ends, a page that was left open hides itself and asks for another. It keeps any unsaved points for the same member, and for nobody else. The sign-in form says to sign out on a shared computer.
- A page that can't reach the server hides itself once its screen has been open for 30 minutes, until it can.
- Anyone who's on the roll as invited, and isn't disabled, gets a new link from "Forgot your password?", however old the invitation. It lasts a week, and ends their earlier link, as disabling them does. They're sent at most one every ten minutes, unless the last has been ended by disabling.
- A disabled secretary's invitations stand until they're withdrawn.
- "Forgot your password?" says the same for every address. It sends nothing to someone who is disabled, or whose invitation was withdrawn. "Create an account" sends an invitee there.
- A ballot offers 2 to 6 dates and 1 to 42 days of recovery. The day of the work is the first of those days.
- The greenkeeper chooses the tie rule for each ballot: the earliest date wins, or the latest. It also decides a ballot in which nobody votes.
- A ballot can only open if its closing time is before the day of its first start date, by the clock of whoever opens it. Mail gives the closing time by that clock, and the page by the reader's.
- A draft can be saved with any closing time, and its form gives the 48-hour rule. If it can't open, it's refused with the reason, and stays a draft.
- The question before a ballot opens says whether it's real or practice. If the sample is loaded or cleared before that's confirmed, the opener is stopped once and told which it would now be, and the draft stays a draft.
- With fewer than five papers, even none, the notice names the winning date and says why the costs are withheld. The sample's made-up papers count toward the five.
- Points can only go on a day that at least one date spoils and at least one spares. A paper with points on any other day is refused whole, with the reason.
- Every calendar shows a day that every date spoils as bumpy whichever wins. It can't be pressed, and the weekday buttons skip it.
- A paper that's already saved with points on such a day still counts and is credited. Its member sees those points, and has to take them off before saving again.
- A paper counts once it's saved. Saving an empty one takes the vote back.
- As soon as a day's field differs from the saved paper, the page says that the changes aren't saved, and asks before it's left.
- Emptying a day's number takes its points off the paper, once the field is left. Enter in that field saves just what Save would.
- Points that aren't spent aren't carried.
- Carried points have no cap. They lapse when the next ballot is counted, whether or not their member voted.
- The sample's made-up papers are different each time that it's loaded, so that nobody can take them from its notice and be left with a real member's.
- An open ballot may be withdrawn, in public and with a reason, until its closing time. It's then never counted, and neither uses up a credit nor adds to one. It still settles the last ballot's credits, even if it was opened by mistake.
- Someone who is admitted during a ballot can vote in it. A saved paper still counts if its member is then disabled or given another role, so the secretary can't strike out votes.
- Everyone who has been admitted or invited, and isn't disabled, is mailed when a real ballot opens, is counted, is withdrawn or is amended. Such a letter is given up after three days of relay failure.
- A withdrawal that's waiting for the relay isn't dropped when another ballot opens. That person's other letters about ballots wait behind it, even a reminder, and nobody else's do.
- 24 hours before a real ballot closes, everyone who then has a vote is mailed a reminder. That's the members and the secretary, even if they're only invited, unless they're disabled. It gives the title, the closing time and the link, and warns that carried points are lost unless they're used.
- A reminder that's held up by the server or the relay goes once they're back, if voting is still open and its member still has a vote. A ballot that's already in its last 24 hours when this release starts has its reminders sent at once.
- If the server or the relay fails just as a reminder is handed over, so that nobody can tell whether it went, it isn't sent again. That's logged.
- Every letter that gives the date of the work also says when the greens will be smooth again. A result or an amendment isn't sent if its ballot is amended while the letter waits for the relay.
- An amendment gives a start date and 1 to 42 days of recovery, or calls the work off, with a public reason of up to 300 characters. The date can be any after the ballot's closing day, by the clock of whoever opened it, even one that's past.
- An amendment is refused, with the reason, if it changes nothing, or if another was posted while it was being written. A repeated request posts only once.
- The amendment's form draws the new recovery period, and says whether credits will move. If a later ballot opens while it's being written, it's stopped once, so that nobody confirms it on a promise that no longer holds.
- An amendment makes each member's credit their points in its period, and work that's called off credits nothing. Once any later ballot has opened, even one since withdrawn, it moves no credit, and says so.
- An amended notice leads with what now stands, lists every amendment with its reason and its day of posting by the reader's clock, and ends with the result as it was declared. The noticeboard gives what stands, marked as amended.
- My points and the panel beside a notice show the credit really given. The panel marks each day as spoiled or smooth by what now stands.
- A member can choose several weekdays and spread what's left over them together. The earliest days get any odd points.
- From two days before closing upward, a ballot's heading gives the whole days that are left, rounded down.
- On a phone, the first week of the sample's calendar is on the first screen. To make room, an open ballot's note and terms are folded away until they're asked for, and the weekday buttons follow the calendar.
- Beside a notice, the buttons to print it and to amend it are the same width.
