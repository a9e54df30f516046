# Greens Aeration Ballot

A golf club's web app for choosing when to aerate its greens. The head greenkeeper posts the start dates that his crew can manage. Each member puts 100 points, in secret, on the days that they most want to play. At closing, the date that spoils the fewest points wins, and the result is posted as a club notice. Members get their spoiled points back in the next ballot.

    ADMIN_EMAIL=you@example.com ADMIN_PASSWORD=a-long-password stet run --watch

Open http://127.0.0.1:8081 and sign in with those details, as the club's secretary. Press **Load the sample club** to try a ballot, and **Skip to closing** to see its notice. Under **Club**, name your own, invite the greenkeeper and admit members. Mail is printed until you set up a relay. It needs Node 22.15 or later, and `stet test` and `stet prove` check it.

## What's proved, and what's tested
NOTES.md has the rules. "Every change" below leaves out loading and clearing the sample, for which it's proved only that the secretary does it, into a club with no ballots or leaving none behind.

| Rule | How we know |
|-|-|
| Nobody spends more than they hold | Proved for every change. Finding a member's paper is only tested |
| Only you can change your paper, and never after closing | Proved for every change. That you can until then is only tested |
| A ballot's dates, recovery time, closing time and tie rule are fixed once it opens | Proved for every change |
| Only the greenkeeper or the secretary opens or withdraws a ballot, and none opens while another is open | Proved for every change |
| No real ballot is counted early, and a result never changes | Proved for every change. That the count does happen, even after a crash, is only tested |
| Each date is charged the points in its recovery period, the cheapest wins, and the tie rule chooses between equals | Proved for the count. That the saved result is that count is checked on every change. Gathering the papers for it is only tested |
| Spoiled points are credited exactly once | Proved: an allowance is 100, plus just what the last counted ballot spoiled on the paper that was found for you |
| Nobody sees another's choices, or a total before closing | The compiler checks that only a paper's owner, the count and the rules can open one. That no reply gives one away is only tested, by comparing replies with a paper and without it |

The page, the mail and the accounts are only tested. The app shows a paper only to its owner, but the published costs can give away a very small ballot (see NOTES.md). Whoever can read the server's disk can read the papers, and its log shows who has saved one.

## Finding your way
- src/ is the server. Start at state.stet and rules.stet for the data and its rules, access.stet for who may see what, and count.stet and allowance.stet for the arithmetic.
- site/src/ is the page, and share/ has what both sides use.
- The .tests files play scenes in which several people use the real page and server.

The page uses Stet's look, icons, avatars, data tables, dialogs, menus and toasts. It leaves out tabs, since each screen has its own address, tooltips, since many members will be on phones, and the combobox, since no list of choices is longer than three. The calendar is our own, as Stet has no part for one.

## Putting it online
For a hosting service, run `stet release --verify --target x86_64-linux-gnu` and then `stet deploy docker`, which adds a Dockerfile and out/backup. Ship everything in out/, and give it these settings. `stet doc DEPLOY BACKUPS` has the rest.
- HOST=0.0.0.0 serves other machines, and PORT is 8080 by default. HOSTS lists the names that people call it by, separated by commas, such as notes.example.com or a router's nas.lan or nas.fritz.box. The server refuses any other, apart from an address or a local name such as localhost.
- STET_BEHIND_PROXY=https says that a proxy in front of it handles TLS. With no proxy, as on a local network, set it to `none`. Passwords and cookies then travel unencrypted.
- DATA is the folder that it saves in, which has to be on a disk that lasts. After the first start, set DATA_THERE=1, so that it won't start empty if that disk is missing. Back it up with `out/backup --from FOLDER --to NEW_FOLDER`, and never with cp.
- ADMIN_EMAIL and ADMIN_PASSWORD add a secretary. Use an address that's yours, since its mail can reset the password. If no secretary can sign in, a new address adds another. Any secretary can demote or disable the others.
- SMTP is the mail relay's HOST:PORT, and SMTP_LOGIN is user:password@HOST if it needs a login. MAIL_FROM is the sender's address, and SITE_URL is where a mail's links lead.
