# Answers With a Shelf Life

A question board for a workplace, where every accepted answer has a best-before date. It's fresh for a month, and then stale until a coworker confirms it, which doubles its lifespan, up to a year. A reader who knows better can challenge a stale answer instead, and that reopens the question. Moderators settle challenges, and see the stale answers ranked by bookmarks.

It also has search, topics, suggestions of what's been asked before, a history of each answer, and a "For you" screen with whatever needs you. NOTES.md has the rules, and the choices that the brief left open.

## Starting it

    ADMIN_EMAIL=you@example.com ADMIN_PASSWORD=choose-a-long-one stet run --watch

Open http://127.0.0.1:8081 and sign in. Others can create an account there, and the code that would be mailed to them is printed instead. To make someone a moderator, go to People in your account menu. It starts with no settings too, but then has no moderator.

    stet prove              # proves the claims
    stet test --scripts     # runs the tests, and then the scripts in test/ on the built server
    stet accept             # records the stored types, after they change

Running and testing need Node 22.15 or later, and the scripts need Python 3.9 and Chromium.

## What's proved
No mutation can break these, including any that's added later (src/rules.stet). They're also checked as each change is saved.
- Nobody confirms their own answer.
- Only a stale, unchallenged answer is extended, and each extension doubles its lifespan from that moment, up to a year. So two people confirming at once extend it only once.
- Every newly accepted answer starts at one month, and only the asker or a moderator accepts one. Only a moderator who didn't write it brings back a former answer.
- Only a stale answer is challenged, and only a moderator settles a challenge or retires an answer.
- An accepted reply's words never change.
- Nobody asks, replies, accepts, confirms, challenges or bookmarks as someone else. Only moderators change another's question, or delete another's reply.
- Every change to an answer adds an entry to its question's history, and no entry is changed or removed while the question exists. What the entry says is only tested.

These are proved of the functions that decide them. That each query, mutation and screen uses those properly is only tested.
- An answer is fresh exactly when it's unchallenged and its latest lifespan hasn't run out, by the server's clock.
- Anyone but its author may confirm a stale answer, anyone may challenge it, and any moderator may settle a challenge.
- The ranking never puts an answer above one that has more bookmarks. Finding the stale answers and counting their bookmarks is only tested.

The proofs assume that Stet's store and accounts work as documented.

## What's only tested
- Every screen, with its figures and lists, and search, topics, suggestions, formatting and "For you".
- That visitors see nothing, members see no email addresses, and nobody can tell whose a bookmark is. The bookmarks' table is private to the state module. It isn't made of `Private` rows, since those don't hide a row's key, and a bookmark's key is the secret. Whoever runs the server can read it all on the disk.
- Out-of-date screens, races, lost replies, crashes and failing disks.
- A board of 3,000 questions, on which a search took about 15 ms. The list and its search read every question, so they slow as the board grows.

## Finding your way
- share/shelf_life.stet has the sums, and is the place to start.
- In src/, state.stet has the saved data, rules.stet and answer_rules.stet have its rules, and access.stet says who may do what. routes.stet lists the files that export what the page calls.
- site/src/ has a file for each screen, and app.stet lists them.

The page uses Stet's look, data_table, code_view, dialog, toasts, tabs, menus, tooltips and MultiSelect. It leaves out three parts that might have fitted:
- data_table, for the list of questions alone. Its rows are short articles, with no columns to sort.
- diff_view, since a replacement is a separate reply and not a revision.
- shortcuts, since the three main screens are each one click away.

## Putting it online
Stet's pages are experimental, and `stet doc KNOWN.pages` lists their known bugs.

For a hosting service, run `stet release --verify --target x86_64-linux-gnu` and then `stet deploy docker`, which adds a Dockerfile and out/backup. Ship everything in out/, and give it these settings. `stet doc DEPLOY BACKUPS` has the rest.
- HOST=0.0.0.0 serves other machines, and PORT is 8080 by default. HOSTS lists the names that people call it by, separated by commas, such as notes.example.com or a router's nas.lan or nas.fritz.box. The server refuses any other, apart from an address or a local name such as localhost.
- STET_BEHIND_PROXY=https says that a proxy in front of it handles TLS. With no proxy, as on a local network, set it to `none`. Passwords and cookies then travel unencrypted.
- DATA is the folder that it saves in, which has to be on a disk that lasts. After the first start, set DATA_THERE=1, so that it won't start empty if that disk is missing. Back it up with `out/backup --from FOLDER --to NEW_FOLDER`, and never with cp.
- ADMIN_EMAIL and ADMIN_PASSWORD add an admin. Use an address that's yours, since its mail can reset the password. If no admin can sign in, a new address adds another. Admins can demote or disable each other.
- WORK_DOMAIN, such as example.com, lets only addresses at that domain join uninvited. **Without it, anyone who can reach the server can join and read the board.** To allow only invitations, see share/joining.stet.
- SMTP is the mail relay's HOST:PORT, and SMTP_LOGIN is user:password@HOST if it needs a login. MAIL_FROM is the sender's address, and SITE_URL is where a mail's links lead.
