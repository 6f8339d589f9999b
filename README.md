# Answers With a Shelf Life

This is a question board for a workplace, where every accepted answer has a best-before date. Coworkers ask questions, write replies and accept the one that worked. That answer is fresh for a month, and is then stale until a coworker confirms it. Each confirmation doubles its lifespan, so the lifespans are 30, 60, 120, 240 and 365 days.

A reader who knows better can challenge an answer, which reopens its question until a moderator settles it. Moderators also see the stale answers, ranked by how many people have bookmarked them. An answer can be given an end date, if the day on which it stops holding is known.

The board also has search, topics, a history of each answer, and a "For you" screen with whatever needs you. What people write can have links, `code` between backticks, and code blocks between two lines of three backticks. SPEC.md is the owner's brief, and NOTES.md has the rest of the rules.

## Trying it
You need Stet, and Node 22.15 or later. Start the server from this folder, and leave it running.

    ADMIN_EMAIL=you@example.com ADMIN_PASSWORD=choose-a-long-one stet run --watch

1. Open http://127.0.0.1:8081, and sign in with that address and password. You'll see an empty board.
2. Press "Ask a question", type `Mileage rate?`, and press "Post question". Its screen says "No answer yet".
3. Open the same address in a private window, and press "Create an account". Enter `bo@example.com`, the name `Bo` and a long password, and press "Join". No mail is set up, so the server prints Bo's code in the terminal, under "Your code to join". Enter it, and press "Join" again.
4. As Bo, open the question, type `45p` under "Your reply", and press "Post reply".
5. Bo's reply appears in your first window. Press "Accept as the answer" there.

You'll see "Accepted. It's fresh for 1 month." The answer `45p` is now marked Fresh, and is stamped with a best-before date 30 days away. When that comes, it's marked Stale, and everyone but Bo is offered "Yes, it's still right".

The board is saved in the folder data. To make someone a moderator, go to People in your account menu. The server also starts with no settings, but then has no moderator.

## What's proved
`stet prove` shows that these hold for every input. The proofs are about the server, and go by its clock. They assume that Stet's store and accounts work as documented, and they say nothing of a call that panics. A person here is an account, and one human may have two.

### The brief's promises
- Nobody confirms their own answer.
- Of two people who saw the same answer, only one can confirm it, however late the other's request comes.
- Only a stale answer can be confirmed, and that doubles its lifespan from that moment, up to a year.
- An answer is sent to the page as fresh exactly when its latest lifespan hasn't run out, it's unchallenged, and it has no end date that has come.
- Every newly accepted answer, including a replacement, starts fresh at one month. Only the asker or a moderator accepts one.
- A challenge reopens the question. Only a moderator ends it, unless its challenger withdraws it.
- The moderators' ranking has every stale answer once and no other, with the most bookmarked first.

### The other rules
No mutation can break these, including one that's added later. src/rules.stet leads to the full list.
- Nobody asks, replies, accepts, confirms, challenges, bookmarks or invites in someone else's name.
- An accepted reply's words never change. Only a moderator retires an answer, and only a challenged or ended one. Only a moderator who didn't write it brings back a former answer.
- Only those whom NOTES.md allows change an end date. No challenge, withdrawal, keeping or end date changes a lifespan.
- Only a moderator rewords a question under someone else's reply, and no edit of a question changes its answer.
- Each change to an answer adds one true entry to its history, and so does a moderator's rewording under a reply. "Keep and confirm" adds two. No entry changes or goes while its question exists.
- Every reply, history entry and bookmark belongs to a question that exists, and every answer is one of its question's replies.

A server that refused everything would keep those rules, so these are proved too.
- Replying, bookmarking, accepting, confirming, challenging, withdrawing, settling and changing an end date work for those who may, and do what was asked. All but the first two are refused if the page sent an out-of-date version.
- A question's screen and the members' lists are sent each answer's true lifespan, end date, days left and count of bookmarks, and whether a coworker has checked it. The screen also gets the answer's own words and its whole history.
- Moderation gets every challenged or ended answer once, with the oldest challenge and the earliest end date first.
- Nobody, not even an admin, gets a different reply from a query about questions, or from bookmarking or deleting one, depending on which other people own the bookmarks. This doesn't cover how long a reply takes, or what someone guesses from when a count moves.
- No address with a + before its @ is passed to the call that joins someone uninvited.

## What's only tested
- Everything that the page draws and sends back is only tested. That includes formatting, the best-before date that it picks, and that one member can't freeze a question.
- Which questions a search, a tab's page, the suggestions or "For you" has is only tested, and so is that those lists load at all. The same goes for the names and other words that are sent, the numbers beside "For you" and Moderation, and who is offered each button, apart from the two that confirm.
- Some proved rules rest on a helper that's only tested. The helpers tell whether a reply is a copy of an answer, count someone's 100 replies and 20 withdrawals and end date changes, tell which characters are invisible, and find when a day begins in a time zone.
- Asking, editing, deleting, invitations and the rest of accounts are only tested to work. So is that a ruling or another decision changes nothing else that the rules would allow.
- That visitors see nothing of the board, and members see neither email addresses nor the moderators' lists, is only tested. The compiler does check that a visitor's only calls are for joining, signing in and resetting a password.
- Races, lost replies, crashes and failing disks are tested in simulations, which includes "Keep and confirm" being saved whole or not at all. The order of its two entries isn't proved, but is checked on every save.

## Working on it

    stet prove              # proves the claims
    stet test --scripts     # runs the tests, and then the scripts in test/ on the built server
    stet accept             # records the stored types, after they change

The scripts need Python 3.9 and Chromium. Read AGENTS.md before you change anything.
- share/shelf_life.stet has the sums, and is the place to start.
- In src/, state.stet has the saved data, rules.stet and rules/ have its rules, and access.stet says who may do what. routes.stet lists the files that export what the page calls.
- site/src/ has a file for each screen, and app.stet lists them.
- The tests are filed by subject in src/, and helpers.tests has what they share. model.tests compares the server with a plain model, over generated steps.

## Putting it online
Stet's pages are experimental, and `stet doc KNOWN.pages` lists their known bugs.

For a hosting service, run `stet release --verify --target x86_64-linux-gnu` and then `stet deploy docker`, which adds a Dockerfile and out/backup. Ship everything in out/, and give it these settings. `stet doc DEPLOY BACKUPS` has the rest.
- HOST=0.0.0.0 serves other machines, and PORT is 8080 by default. HOSTS lists the names that people call it by, separated by commas, such as notes.example.com or a router's nas.lan or nas.fritz.box. The server refuses any other, apart from an address or a local name such as localhost.
- STET_BEHIND_PROXY=https says that a proxy in front of it handles TLS. With no proxy, as on a local network, set it to `none`. Passwords and cookies then travel unencrypted.
- DATA is the folder that it saves in, which has to be on a disk that lasts. After the first start, set DATA_THERE=1, so that it won't start empty if that disk is missing. Back it up with `out/backup --from FOLDER --to NEW_FOLDER`, and never with cp.
- ADMIN_EMAIL and ADMIN_PASSWORD add an admin. Use an address that's yours, since its mail can reset the password. If no admin can sign in, a new address adds another. Admins can demote or disable each other.
- WORK_DOMAIN, such as example.com, lets only addresses at that domain join uninvited. **Without it, anyone who can reach the server can join and read the board.** To allow only invitations, see share/joining.stet.
- SMTP is the mail relay's HOST:PORT, and SMTP_LOGIN is user:password@HOST if it needs a login. MAIL_FROM is the sender's address, and SITE_URL is where a mail's links lead.

Keep these in mind too.
- **An alias can't be told from a coworker.** Someone who gets mail at both bo@ and robert@ can join twice, and then confirm their own answer or come back after being disabled.
- Whoever runs the server can read everything on its disk, including whose each bookmark is.
- The list and its search read every question, so they slow as the board grows. A search takes about 15 ms with 3,000 questions, and took 1.3 s with 14,000 of the longest.
- When a release starts on older data, it only checks that each reply, answer, history entry and bookmark belongs where it should. The other rules apply to changes from then on.
