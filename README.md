# Greens Aeration Ballot

This is a golf club's web app for choosing when to aerate its greens, which leaves them bumpy for a while. The head greenkeeper posts the start dates that his crew can manage. Each member puts 100 points, in secret, on the days that they most want to play. At closing, the date that spoils the fewest points wins, and the result is posted as a club notice. Members get their spoiled points back in the next ballot, so the same people needn't lose every season.

## Try a ballot
You need Stet, and Node 22.15 or later. Start the server from this folder:

    ADMIN_EMAIL=you@example.com ADMIN_PASSWORD=a-long-password stet run --watch

1. Open http://127.0.0.1:8081 and sign in with those details. You're the club's secretary.
2. Press **Load the sample club**. A practice ballot opens, with four dates on offer and some made-up voters.
3. Press **Sat** and then **Spread**, to put your points on the Saturdays, and press **Save my paper**.
4. Press **Skip to closing**. The notice names the winning date and gives the cost of all four. The made-up papers differ each time, so the figures do too. Beside the notice, you see which of your days were spoiled, and what you've been credited.
5. Press **Clear the sample…** and then **Clear it**, which erases every practice ballot.

## Hold a real one
1. Under **Club**, the secretary names the club, invites the greenkeeper and the members, and admits anyone who has applied.
2. Under **Desk**, the greenkeeper presses **Draft a ballot**, saves it, and presses **Open voting…**. Until closing, he can withdraw it, with a public reason.
3. Members save their papers, and can revise them until closing. A day before that, everyone with a vote is mailed a reminder. Those who have voted get it too, so that the mail doesn't show who they are.
4. The ballot counts itself at closing, and its notice appears under **Notices**.
5. If rain or a broken machine moves the work, the greenkeeper presses **Amend the notice**, and gives a new date or calls it off. The credits follow the amendment until the next ballot opens.

The secretary can stand in for the greenkeeper. The club is mailed when a real ballot opens, is counted, is withdrawn or is amended. Until you set up a relay, the server prints its mail instead. NOTES.md has the detailed rules.

## Limits
- A ballot offers 2 to 6 dates and 1 to 42 days of recovery, and has to open at least 48 hours before it closes. Only one is open at a time.
- With fewer than five papers, the notice names the winner and withholds the costs.
- An amended period can cover days that couldn't take points in the ballot, and those earn no credit.
- A sign-in ends 30 minutes after you last open a screen or save. Until then, the next person at that computer can read and change your paper, so sign out on a shared one.
- A letter about an opening, a result, a withdrawal or an amendment is given up after three days of relay failure, which is logged.
- While someone's letter about a withdrawal is waiting for the relay, their other letters about ballots wait behind it, even a reminder. That wait counts toward the three days.
- If the server or the relay fails just as a reminder is handed over, it may be lost. That's logged, and it isn't sent again. Restoring a backup can repeat a reminder or a withdrawal.

These faults are known, and not yet fixed:
- On a phone, a badge on the roll covers the end of the role.
- An invitation names neither the club nor the ballot.
- In a wide window that's scrolled to the foot of a long "Your days", typing 0 moves Save, so the click can miss and you have to click again.

## Whom you have to trust
- **The server must be run by someone with no stake in the result.** Whoever can read its disk can read the papers, even some that were revised or taken back, and its log shows who has saved one.
- **The secretary is trusted with the roll, even during voting.** A dishonest one could swing a result, by taking away votes or admitting accounts of their own. They could also expose a paper, by adding accounts until a ballot has five papers, and taking their own from the costs.
- **The greenkeeper and the secretary can overrule the ballot and move credit, though only in public.** The secretary has a paper too. Every amendment stays on the notice with its reason, above the ballot's own result.
- **The other voters could pool their papers.** If all but one do, the costs show how many points that one put in each recovery period, including any that they carried.

## Putting it online
For a hosting service, run `stet release --verify --target x86_64-linux-gnu` and then `stet deploy docker`, which adds a Dockerfile and out/backup. Ship everything in out/, and give it these settings. `stet doc DEPLOY BACKUPS` has the rest.
- HOST=0.0.0.0 serves other machines, and PORT is 8080 by default. HOSTS lists the names that people call it by, such as ballot.example.com, separated by commas. The server refuses any other, apart from an address or a local name such as localhost.
- STET_BEHIND_PROXY=https says that a proxy in front of it handles TLS. With no proxy, as on a local network, set it to `none`. Passwords and cookies then travel unencrypted.
- DATA is the folder that it saves in, which has to be on a disk that lasts. After the first start, set DATA_THERE=1, so that it won't start empty if that disk is missing. Back it up with `out/backup --from FOLDER --to NEW_FOLDER`, and never with cp.
- ADMIN_EMAIL and ADMIN_PASSWORD add a secretary. Use an address that's yours, since its mail can reset the password. If no secretary can sign in, a new address adds another. Any secretary can demote or disable the others.
- SMTP is the mail relay's HOST:PORT, and SMTP_LOGIN is user:password@HOST if it needs a login. MAIL_FROM is the sender's address, and SITE_URL is where a mail's links lead.

## What's proved, and what's only tested
`stet prove` checks the proofs, and `stet test` runs the tests, some of which need Chromium. The proofs trust Stet's store, sign-in and mail library, and don't rule out a panic. Loading and clearing the sample are let off most of them, and that the sample's made-up ballots keep the rules is only tested.

These are proved of everything else that the server saves:
- Nobody spends more than they hold, or puts points on a day that every date spoils. Only you can change your paper, and never after closing.
- Only the greenkeeper or the secretary opens, withdraws or amends a ballot. One opens only when no other is open, and at least 48 hours before it closes, and its terms are then fixed.
- No real ballot is counted early. Each date is charged the points in its recovery period, over each paper once, and the cheapest wins, by the tie rule if need be. A result never changes.
- Only a counted ballot is amended, and no amendment is edited or removed. Once a later ballot has opened, the credits can't move, so what you hold in a ballot never changes once it has opened.
- Only the secretary names the club, or sets someone else's name.

These are proved of the calls that do each job:
- A paper or an amendment that keeps the rules, and was written against what the server holds, is accepted and saved as it was sent. An amendment changes no paper and no count.
- A ballot opens on the terms that its opener saw, and as real or practice only as the page confirmed.
- Your allowance is 100, plus your points in the last counted ballot's recovery period, as that stood when the next ballot opened. So spoiled points are credited exactly once.
- The server sends the saved winner and amendments, your true allowance and credit, and the costs just when there are five papers or more.
- Opening, withdrawing, counting or amending a real ballot starts one mailing. "Voting is open" is only written while a ballot is taking votes, though that this goes by the present time is only tested.
- A reminder is recorded before its last line goes, and can only be recorded once, while its ballot is taking votes. The code that sends it erases that record only if the relay didn't take the letter.

On secrecy, the compiler checks that only a paper's owner, the count and the rules can open it. It's proved that casting, revising or taking back your paper makes no difference to what any query but the secretary's roll tells someone else, except by way of the count. The same is proved of saving a paper, drafting, opening, withdrawing, amending, renaming the club and clearing the sample. With fewer than five papers, the notice is proved to tell only that there were so few, and which date won. The wording of a letter is proved to tell only the winner.

The rest is only tested:
- **Secrecy on the other routes.** Those are counting, loading the sample, the roll and the accounts. The tests play a scene twice, changing only a secret, and compare the replies. They also check that nobody is sent a total for an amended period, and that members get the same letters whether or not they've voted.
- **The page.** That includes what it sends, how it sets out a notice, the totals in My points, and when it calls a paper saved. Only the arithmetic of marking the calendar is proved.
- **Timing and delivery.** The tests check that the count and the reminders run on time, who is mailed, that withdrawals arrive first, and that nobody is reminded twice, through outages, crashes and lost answers.
- **The accounts.** That includes joining, invitations and when a sign-in ends.

Nothing checks how long a reply or a letter takes, or what the costs give away once there are five papers.

## Finding your way
The server is in src/, the page is in site/src/, and share/ has what both use. Start at src/state.stet, which has the data and its rules. AGENTS.md has a map for programmers.

The page uses Stet's look, icons, avatars, data tables, dialogs, menus and toasts. It leaves out tabs, since each screen has its own address, tooltips, since many members will be on phones, and the combobox, since the longest list of choices is the seven weekdays. The calendar is our own, as Stet has no part for one.
