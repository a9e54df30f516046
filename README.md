# Greens Aeration Ballot

A golf club's web app for choosing when to aerate its greens. The head greenkeeper posts the start dates that his crew can manage. Each member puts 100 points, in secret, on the days that they most want to play. At closing, the date that spoils the fewest points wins, and the result is posted as a club notice. That gives each date's cost, unless fewer than five papers were returned. Members get their spoiled points back in the next ballot.

A day before closing, everyone with a vote is mailed a reminder. Those who have voted get it too, so that the mail doesn't show who they are.

The club is also mailed when a ballot opens, is counted, is withdrawn or is amended. Such a letter is given up after three days of relay failure, which is logged.

If rain or a broken machine moves the work, the greenkeeper or the secretary presses **Amend the notice**, and gives a new date or calls it off. The club is mailed, and the credits follow the amendment until the next ballot opens. An amended period can cover days that couldn't take points in the ballot, and those earn none.

A sign-in ends 30 minutes after its person last opened a screen or saved anything. Until then, the next person at that computer can read and change their paper, so sign out on a shared one.

    ADMIN_EMAIL=you@example.com ADMIN_PASSWORD=a-long-password stet run --watch

Open http://127.0.0.1:8081 and sign in with those details, as the club's secretary. Press **Load the sample club** to try a ballot, and **Skip to closing** to see its notice. Under **Club**, name your own, invite the greenkeeper and admit members. Mail is printed until you set up a relay. It needs Node 22.15 or later, and `stet test` and `stet prove` check it. Some of the tests need Chromium.

## What's proved, and what's tested
NOTES.md has the rules, and REVIEWS.md has the known bugs. A *change* below is anything that the server saves, other than loading or clearing the sample club.

Less is proved about those two. Only the secretary can do either. The sample only loads into a club with no ballots, edits or removes no amendment, and gives its open ballot at least 48 hours. Clearing it keeps the drafts, and leaves no ballot, paper or amendment. That the sample's own ballots and papers keep the rules is only tested.

| Rule | What's proved | What's only tested |
|-|-|-|
| Nobody spends more than they hold | It holds for every change | |
| Only you can change your paper, and never after closing | It holds for every change, so disabling you or changing your role can't touch it | |
| You may revise until closing | A member's paper is accepted exactly when the ballot is open, its closing time is still to come, the points are within their allowance and on days that one date spoils and another spares, and the paper that it replaces is the one they saw. The paper that's saved is the one that was sent | That the page sends what it shows, by Save or by Enter, that it only calls a paper saved while all of it is what the server last sent, that it warns of unsaved points, and that a paper outlasts a restart |
| Points can't be banked on a day that's sure to be spoiled | No change saves a paper with points on a day that every date spoils. For any paper that's accepted, some date would spoil at most half of it. A member who guesses the winner can still get all their points back | How the calendar shows such days, and what a member sees whose earlier paper has points on one |
| Marking the calendar keeps to your allowance | A day gets as near to the points wanted as the allowance permits, and no other day changes. Spreading places all that's left, evenly, on just the days given | Which days and numbers each button passes, that several weekdays are passed in date order, and that the paper stays in date order, which is also checked at run time |
| A ballot's dates, recovery time, closing time and tie rule are fixed once it opens | It holds for every change. It opens on the terms that its opener saw, and closes before its first date by the time zone that the opener's browser sends | |
| A ballot opens as real, or as practice, only if that's what its opener confirmed | It only opens as the kind that the page sent, and its letters are queued just if that's real. A refusal changes nothing | That the page sends the kind that its question gave, and that the refusal says which it would now be |
| A ballot opens at least 48 hours before it closes | It holds for every change | That exactly 48 hours is enough, and that the draft form gives the rule |
| Only the greenkeeper or the secretary opens or withdraws a ballot, and none opens while another is open | It holds for every change | That they can |
| No real ballot is counted early, and a result never changes | It holds for every change. When the closing job is given a ballot that's due, it counts it | That the job runs at closing, even after a crash |
| Each date is charged the points in its recovery period, the cheapest wins, and the tie rule chooses between equals | Every change that saves a result saves that count, over each of the ballot's papers once, and no others | |
| From five papers up, the notice shows the cost of every date | The server sends the saved winner, and sends all the saved costs and the turnout just when there are five papers or more. The first screen is sent the newest ballot | How the page sets them out, and that the mail names the winner |
| Spoiled points are credited exactly once | An allowance is 100, plus just your credit from the last counted ballot. That credit is your points in the winner's recovery period, or in the amended one if an amendment has moved credit. Work that's called off credits nothing. The server sends these same figures for your paper, the panel beside a notice, and each row of My points | The totals at the top of My points, its "You placed" column, and how the panel marks each day |
| A credit follows each amendment until the next ballot opens | Until a later ballot opens, an amendment makes each member's credit their points in the new period. After that, no change alters a credit | That the form, the notice and the letter say whether credits move |
| What you hold in a ballot never changes once it has opened | It holds for every change. This relies on the rule that no ballot opens while another is open | |
| Only the greenkeeper or the secretary amends, and only a counted ballot | It holds for every change. Their amendment is accepted exactly when it changes what stands, any date in it is after the closing day, and their form is up to date. The one that's saved is the one that was sent | The limits on its reason and its days, which their types check on every call. That a repeated request posts once, and that the page stops a press after someone else's amendment has come in |
| An amendment changes no paper and no count, and is never edited or removed | Posting adds one amendment, after all the others, and changes no other row. Only clearing the sample removes one, and no change edits one. The server sends each notice all of its amendments, in order | That the notice, the noticeboard and the letter give the latest as what stands, and that an overtaken letter isn't sent |
| No letter calls anyone to a vote that's over | The letter that says voting is open can only be written while the ballot is open and its closing time is still to come. Reminders have their own row below | That this uses the present time, and is checked again before the letter's last line goes |
| A withdrawal reaches each person before a later ballot's letters | No other letter about a ballot is handed to the relay until a check for that person's waiting withdrawals has passed. | That the check finds them, through outages, crashes and an upgrade, that the withdrawal is then sent, and that one address holds up no other. Restoring a backup can repeat a withdrawal |
| A real ballot's reminders go 24 hours before it closes | For every change, a ballot's reminders come due only once, and no sooner than that. When the reminder job runs, it starts the mailing exactly if they're due and the ballot is real and still taking votes | That the job runs on time, after an outage and on an earlier release's data. That everyone with a vote is in the mailing, what the letter says, and that it's tried again until the relay takes it |
| Nobody gets more than one reminder for a ballot | A reminder is recorded as sent before the relay gets its last line, and can't be recorded twice. The code that sends it only erases that record if Stet's mail library says that the relay didn't take the letter. No proof stops other code from erasing one, though none does | That the letter goes to the member in the record, and that the rule holds through crashes and lost answers. Those can lose a reminder, which is logged. Restoring a backup can repeat one |
| No reminder is sent after a withdrawal, or once the closing time has come | For every change, a reminder is only recorded as sent while its ballot is real and still taking votes. The ballot is looked at once more before the letter's last line goes | That this last look uses the present time. A letter that the relay already has can't be called back |
| A reminder changes no paper, allowance or closing time | Queueing one, recording it as sent and erasing that record leave alone every paper, amendment, result and closing time, and so every allowance | |
| Nobody sees another's choices, or a total before closing | See Secrecy, below | See Secrecy, below |

That only the secretary names the club, or sets someone else's name, is proved for every change. Apart from their secrecy and the rows on letters and reminders, the mail and the accounts are only tested, as is the rest of the page. That includes when a sign-in ends, and an invitee's new link. The proofs are about calls that return, so they don't rule out a panic, and they trust Stet's store and its sign-in.

### Secrecy
The compiler checks that only a paper's owner, the count and the rules can open one. That check doesn't hide who has voted, or stop code from running the count early. src/secrecy.stet proves that casting, revising or taking back any paper makes no difference to what anyone else is told or refused, at any stage of a ballot, by these calls:
- every query but the secretary's roll of members;
- saving a paper, adding, editing, discarding and opening a draft, withdrawing a ballot, amending one, renaming the club and clearing the sample. Nor does it change what these save.

It also proves that any two sets of fewer than five papers give the same notice if they choose the same date. The server still saves such a ballot's costs, but only src/count.stet can read them. The form for an amendment is proved to learn only the winner from a count. That nobody is sent a total for an amended period is tested.

From five papers up, nothing is proved about what the published costs give away. If all the voters but one compare their papers, they can work out how many points that one put in each recovery period. A credit that a member spends counts in those costs, like any other points.

Those proofs leave out the changes that count a ballot, which are closing, "Skip to closing" and loading the sample. They also leave out the roll and the other account routes, and any export that's added without a proof of its own. For routes, src/access.tests plays scenes twice, changing only a secret, and compares the replies. Its scenes have open, counted, small, amended, withdrawn and practice ballots, and papers that were revised or taken back. Nothing checks how long a reply or a letter takes.

For mail, this is proved:
- What a letter says about a ballot depends on no paper and no total, beyond naming the winner.
- Opening, withdrawing, counting or amending a real ballot always starts just one mailing, and nothing else starts such a mailing. Voting starts or cancels none.
- The papers don't decide whether the reminders are queued, or recorded as sent.
- The code that addresses and sends mail has no other way to the papers, apart from three small functions, which save and erase a reminder's record and look for a waiting withdrawal.

That members get the same letters whether or not they've voted is tested. No proof covers when an account's mail is queued, and a new way to queue letters would need a claim of its own.

### Whom you have to trust
- **The server must be run by someone with no stake in the result.** Whoever can read its disk can read the papers, even some that were revised or taken back, and its log shows who has saved one.
- **The secretary is trusted with the roll, even during voting.** A dishonest one could swing a result, by taking away votes or admitting accounts of their own. They could also expose a paper, by adding accounts until a ballot has five papers, and taking their own from the costs.
- **Whoever can amend can overrule the ballot and move credit, though only in public.** That's the greenkeeper and the secretary, who has a paper too. Every amendment stays on the notice with its reason, above the ballot's own result.

## Finding your way
- src/ is the server. Start at state.stet and rules.stet for the data and its rules, access.stet for who may see what, and count.stet and allowance.stet for the arithmetic. secrecy.stet and settlement.stet hold only proofs.
- site/src/ is the page, and share/ has what both sides use.
- The .tests files play scenes in which several people use the real page and server. src/routes.tests compares generated seasons with a plain model.
- src/earlier_release/ is a small club's data from before the rules on brief ballots and bumpy days. src/rules.tests starts the server on it.
- proofs/found/ keeps the proofs that took a long search. `stet prove` writes it, and it belongs in git.

The page uses Stet's look, icons, avatars, data tables, dialogs, menus and toasts. It leaves out tabs, since each screen has its own address, tooltips, since many members will be on phones, and the combobox, since the longest list of choices is the seven weekdays, which are quicker to press than to type. The calendar is our own, as Stet has no part for one.

## Putting it online
For a hosting service, run `stet release --verify --target x86_64-linux-gnu` and then `stet deploy docker`, which adds a Dockerfile and out/backup. Ship everything in out/, and give it these settings. `stet doc DEPLOY BACKUPS` has the rest.
- HOST=0.0.0.0 serves other machines, and PORT is 8080 by default. HOSTS lists the names that people call it by, separated by commas, such as notes.example.com or a router's nas.lan or nas.fritz.box. The server refuses any other, apart from an address or a local name such as localhost.
- STET_BEHIND_PROXY=https says that a proxy in front of it handles TLS. With no proxy, as on a local network, set it to `none`. Passwords and cookies then travel unencrypted.
- DATA is the folder that it saves in, which has to be on a disk that lasts. After the first start, set DATA_THERE=1, so that it won't start empty if that disk is missing. Back it up with `out/backup --from FOLDER --to NEW_FOLDER`, and never with cp.
- ADMIN_EMAIL and ADMIN_PASSWORD add a secretary. Use an address that's yours, since its mail can reset the password. If no secretary can sign in, a new address adds another. Any secretary can demote or disable the others.
- SMTP is the mail relay's HOST:PORT, and SMTP_LOGIN is user:password@HOST if it needs a login. MAIL_FROM is the sender's address, and SITE_URL is where a mail's links lead.
