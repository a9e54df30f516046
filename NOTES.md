# Notes

## Rules that must always hold

### Who may see and do what
- A **visitor** can sign in or apply for an account, and sees nothing else.
- An **applicant** sees no ballots and has no vote until the secretary admits them, so nobody gets a second allowance by signing up twice.
- A **member** reads ballots and notices, votes, and sees their own papers and points.
- The **greenkeeper** reads ballots and notices, and drafts, opens, withdraws and amends ballots. He doesn't vote.
- The **secretary** is a member who also admits people, gives out roles, names the club, loads and clears the sample club, and can stand in for the greenkeeper.
- A sign-in ends 30 minutes after its person last opened a screen or saved anything, on every computer, and nothing that anyone else does prolongs it. A page that was left open then hides itself and asks for another, and keeps any unsaved points for the same member alone. One that can't reach the server hides once its screen has been open for 30 minutes, until it can.

### Ballots
- Only one ballot is open at a time. It opens at least 48 hours before it closes, even if it's practice, and its dates, recovery time, closing time and tie rule are then fixed.
- A ballot opens as real, or as practice, only if that's what its opener confirmed. The question says which. If that changes before it's confirmed, the opener is stopped once and told, and the draft stays a draft.
- Each date is charged all the points in its recovery period, and the cheapest wins. The ballot's tie rule chooses between equals.
- No real ballot is counted before it closes, and a result never changes.
- The sample club never mixes with real ballots. It can only be loaded before the first one. While it's loaded every ballot is practice, and can be counted early. Clearing it erases them all, with their papers, amendments and credits.

### Papers
- Nobody spends more points than they hold.
- Only you can change your paper, and you can until closing, but never after.
- Points can only go on a day that at least one date spoils and at least one spares. A paper with points on any other is refused whole, with the reason. Every calendar shows a day that every date spoils as bumpy whichever wins, and neither a press nor the weekday buttons can mark it. A paper that's already saved with points there still counts and is credited, but its member is shown them, and has to take them off to save again.
- A paper is called saved only while everything on it is what the server holds. As soon as even a day's field differs, the page says that the changes aren't saved, and asks before it's left.

### Secrecy
- Nobody sees a total before closing, not even how many have voted.
- Nobody ever sees another person's choices, not even the greenkeeper or the secretary.
- From a ballot with fewer than five papers, even none, others learn only that there were so few, and which date won. Its notice says why the costs are withheld, and nobody is shown or sent any cost, the exact turnout, or whether there was a tie. That goes for old ballots and practice ones too, where the sample's made-up papers count toward the five. Five is enough, though four voters together could learn about the fifth.
- An amendment tells nobody anything about another's paper, and nobody is shown or sent a total for an amended period.
- No letter depends on the papers, beyond naming the winner.

### Credits and amendments
- Spoiled points are credited exactly once, in the next ballot. A member's credit is their points in the period that stood when that ballot opened, however often the work was amended before, and work that's called off credits nothing. Once any later ballot has opened, even by mistake and since withdrawn, an amendment moves no credit, and says so.
- What a member holds in a ballot never changes once it has opened.
- Only a counted ballot can be amended, and the latest amendment stands. It changes no paper and no count, and is never edited or removed, except by clearing the sample.

### Letters
- However long letters wait, none calls a member to a vote that's over, and none about an earlier ballot's withdrawal follows a later one's opening.
- Everyone with a vote gets the reminder, whether or not they've voted.
- Nobody gets more than one reminder for a ballot, unless a backup is restored. That matters more than reaching everyone.
- No reminder is sent once its ballot has been withdrawn, or its closing time has come.
- A reminder changes no paper, no allowance and no closing time.

## Other rules

### Accounts
- Anyone who's on the roll as invited, and isn't disabled, gets a new link from "Forgot your password?", however old the invitation. It lasts a week, and ends their earlier link, as disabling them does. They're sent at most one every ten minutes, unless the last has been ended by disabling.
- "Forgot your password?" says the same for every address. It sends nothing to someone who is disabled, or whose invitation was withdrawn. "Create an account" sends an invitee there.
- A disabled secretary's invitations stand until they're withdrawn.
- The sign-in form says to sign out on a shared computer.

### Opening and withdrawing
- The day of the work is the first day of recovery.
- The greenkeeper chooses the tie rule for each ballot: the earliest date wins, or the latest. It also decides a ballot in which nobody votes.
- A ballot can only open if its closing time is before the day of its first start date, by the clock of whoever opens it. Mail gives the closing time by that clock, and the page by the reader's.
- A draft can be saved with any closing time, and its form gives the 48-hour rule. If it can't open, it's refused with the reason, and stays a draft.
- A withdrawn ballot is never counted, and neither uses up a credit nor adds to one.

### Voting
- A paper counts once it's saved. Saving an empty one takes the vote back.
- Someone who is admitted during a ballot can vote in it. A saved paper still counts if its member is then disabled or given another role, so the secretary can't strike out votes.
- Emptying a day's number takes its points off the paper, once the field is left. Enter in that field saves just what Save would.
- A member can choose several weekdays and spread what's left over them together. The earliest days get any odd points.
- Points that aren't spent aren't carried. Carried points have no cap, and lapse when the next ballot is counted, whether or not their member voted.
- Nobody can learn the sample's made-up papers by loading it again, and so take them from its notice and be left with a real member's.

### Amending
- An amendment gives a start date and 1 to 42 days of recovery, or calls the work off, with a public reason of up to 300 characters. The date can be any after the ballot's closing day, by the clock of whoever opened it, even one that's past.
- An amendment is refused, with the reason, if it changes nothing, or if another was posted while it was being written. A repeated request posts only once.
- Its form draws the new recovery period, and says whether credits will move. If a later ballot opens while it's being written, it's stopped once, so that nobody confirms it on a promise that no longer holds.
- An amended notice leads with what now stands, lists every amendment with its reason and its day of posting by the reader's clock, and ends with the result as it was declared. The noticeboard gives what stands, marked as amended.
- My points and the panel beside a notice show the credit really given. The panel marks each day as spoiled or smooth by what now stands.

### Mail
- A real ballot's announcements go to everyone who has been admitted or invited, and isn't disabled.
- Every letter that gives the date of the work also says when the greens will be smooth again. A result or an amendment isn't sent if its ballot is amended while the letter waits for the relay.
- A withdrawal that's waiting for the relay isn't dropped when another ballot opens, and holds up nobody else's letters.
- A real ballot's reminder goes 24 hours before it closes, to everyone who then has a vote. That's the members and the secretary, even if they're only invited, unless they're disabled. It gives the title, the closing time and the link, and warns that carried points are lost unless they're used.
- A reminder that's held up by the server, an upgrade or the relay goes as soon as it can, if voting is still open and its member still has a vote.

### Screens
- From two days before closing upward, a ballot's heading gives the whole days that are left, rounded down.
- On a phone, the first week of the sample's calendar is on the first screen. To make room, an open ballot's note and terms are folded away until they're asked for, and the weekday buttons follow the calendar.
- Beside a notice, the buttons to print it and to amend it are the same width.
