# Notes

## Open questions for the owner
Please settle the first four before a real ballot, since each lets a member be harmed within today's rules.
- **Can a very small ballot stay secret?** The brief wants every date's cost shown, and nobody's choices seen. If only one member votes, the costs are that member's points, added up by recovery period, and if two do, each can work out the other's. With one day of recovery, each cost is a single day's total. We show the costs, but never who voted, and we give the number of papers only when there are at least five. The alternative is to name only the winner of a ballot with fewer than five.
- **Is the secretary trusted with the roll while voting is open?** They can take away others' votes by demoting or disabling them before they've voted, and admit accounts of their own. That can swing a result, or leave one real paper among their own, which the costs then give away though the notice says five papers. Members aren't told of such changes. We trust the secretary. The alternative is to fix the roll when voting opens, and show it to the members.
- **Do carried points keep?** The brief adds them to "the next ballot", so they lapse when that one is counted, even if the member didn't vote in it. So the greenkeeper can wipe out everyone's credit, by mistake or not, with a ballot that closes a minute after it opens. The alternatives are a shortest time for voting, or keeping a credit until its member next votes.
- **May a member put points on a day that every date would spoil?** They can't change the result, and are sure to be carried. Points that are spoiled again are carried again, with no cap, so someone who does this three times holds 400 in the fourth ballot. We allow it, since that day really is spoiled. The alternative is to carry at most 100.
- **Who will run the server?** Its disk has the papers, and its log shows who has voted, even before closing. So it shouldn't be the greenkeeper, or anyone else with a stake in the result.
- **May an open ballot be called off?** The brief doesn't say. Its dates can't be corrected, so we let it be withdrawn, in public and with a reason.

## Rules that must always hold

### Who may see and do what
- A **visitor** can sign in or apply for an account, and sees nothing else.
- An **applicant** sees no ballots and has no vote until the secretary admits them, so nobody gets a second allowance by signing up twice.
- A **member** reads ballots and notices, votes, and sees their own papers and points.
- The **greenkeeper** reads ballots and notices, and drafts, opens and withdraws ballots. He doesn't vote.
- The **secretary** is a member who also admits people, gives out roles, names the club, loads and clears the sample club, and can stand in for the greenkeeper.

### The ballot
- Nobody spends more points than they hold.
- Only you can change your paper, and you can until closing, but never after.
- Nobody sees a total before closing, not even how many have voted.
- Nobody ever sees another person's choices, not even the greenkeeper or the secretary.
- Once voting opens, the dates, the recovery time, the closing time and the tie rule are fixed.
- Only one ballot is open at a time.
- Each date is charged all the points in its recovery period, and the cheapest wins. The ballot's tie rule chooses between equals.
- No ballot is counted before it closes, and a result never changes.
- Spoiled points are credited exactly once, in the next ballot.
- The sample club never mixes with real ballots. It can only be loaded before the first one. While it's loaded every ballot is practice, and can be counted early. Clearing it erases them all, with their papers and credits.

## Other rules
- A ballot offers 2 to 6 dates and 1 to 42 days of recovery. The day of the work is the first of those days.
- The greenkeeper chooses the tie rule for each ballot: the earliest date wins, or the latest. It also decides a ballot in which nobody votes.
- A ballot can only open if its closing time is still to come, and is before the day of its first start date, by the clock of whoever opens it. Mail gives the closing time by that clock, and the page by the reader's.
- Points can only go on days that at least one date would spoil.
- A paper counts once it's saved. Saving an empty one takes the vote back.
- Emptying a day's number takes its points off the paper.
- Points that aren't spent aren't carried.
- The sample's made-up papers are different each time that it's loaded, so that nobody can take them from its notice and be left with a real member's.
- A withdrawn ballot is never counted, and neither uses up a credit nor adds to one. A ballot can't be withdrawn after its closing time.
- Someone who is admitted during a ballot can vote in it. A saved paper still counts if its member is then disabled or given another role, so the secretary can't strike out votes.
- Everyone who has been admitted or invited, and isn't disabled, is mailed when a real ballot opens, is counted or is withdrawn.
