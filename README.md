# Answers With a Shelf Life

A question board for a workplace, where every accepted answer has a best-before date. It's fresh for a month, and then stale until a coworker confirms it, which doubles its lifespan, up to a year. A month is 30 days and a year is 365, so the lifespans are 30, 60, 120, 240 and 365 days. A reader who knows better can challenge it, fresh or stale, and that reopens the question. If the day on which it stops holding is known, it can be given that end date. Moderators settle challenges, and can keep an answer and confirm it in one press. They also deal with ended answers and see the stale answers ranked by bookmarks. An answer that its own author accepted is marked "Not checked by a coworker" until one confirms it.

It also has search, topics, suggestions of what's been asked before, a history of each answer, and a "For you" screen with whatever needs you. Details, replies and challenges can have links, `code` between backticks, and code blocks between two lines of three backticks. NOTES.md has the rules, and the choices that the brief left open.

## Starting it

    ADMIN_EMAIL=you@example.com ADMIN_PASSWORD=choose-a-long-one stet run --watch

Open http://127.0.0.1:8081 and sign in. Others can create an account there, and the code that would be mailed to them is printed instead. To make someone a moderator, go to People in your account menu. It starts with no settings too, but then has no moderator.

    stet prove              # proves the claims
    stet test --scripts     # runs the tests, and then the scripts in test/ on the built server
    stet accept             # records the stored types, after they change

Running and testing need Node 22.15 or later, and the scripts need Python 3.9 and Chromium.

## What's proved
The proofs assume that Stet's store and accounts work as documented, which includes telling who the caller is. They go by the server's clock, and say nothing of a call that panics. They end at the server, so what the page draws and what it sends back are only tested. A person here is an account, and one human may have two.

### What's saved
No mutation can break these, including any that's added later (src/rules.stet). They're also checked as each change is saved. Data from an earlier release is only checked against the last rule in this list, when the server starts.
- Nobody confirms their own answer.
- Only a stale answer is extended, and never a challenged or ended one. Each extension doubles its lifespan from that moment, up to a year. So two people confirming at once extend it only once.
- Only a moderator keeps an answer and confirms it in one press. Both steps follow their usual rules, so the answer has to be stale once it's kept.
- Every newly accepted answer starts fresh, at one month and with no challenge or end date. Only the asker or a moderator accepts one, and only a moderator who didn't write it brings back a former answer.
- Nobody accepts their own word-for-word copy of the answer, or of a former answer that's still there. Finding and comparing those words is only tested, and a copy with one character changed, even an invisible one, counts as a new answer.
- Only a fresh or stale answer is challenged, and a challenge has the time when it was made. Only a moderator ends one, except that its challenger can withdraw it. Only a moderator retires an answer, and only a challenged or ended one.
- Apart from moderators, only an answer's author or asker sets its end date, and only whoever set it last moves or removes it. They can't while it's challenged or once the date has come. A new date has its true setter, and comes in the future, within 3,650 days.
- No challenge, withdrawal, keeping or end date changes an answer's lifespan, when that began, or who last vouched for it.
- No member withdraws a challenge or changes an end date on a question where they've done so 20 times. Counting those, and telling which entries count, is only tested.
- A reply is only marked as accepted when it becomes the answer. Its words then never change, and only a moderator can delete it.
- Nobody asks, replies, accepts, confirms, challenges, bookmarks or invites as someone else. Only moderators change another's question or name, or delete another's reply. A question keeps its asker, and a reply its author.
- No new or changed title, reply, challenge or name is invisible. Here and below, telling which characters show is only tested.
- Nobody replies to a question at which they already have 100 replies. Counting those is only tested.
- Only a moderator changes a question's title or details under someone else's reply. No edit of a question changes its answer, its shelf life or a challenge.
- Every change to an answer adds one entry to its question's history, with what was done, who did it, when, whose reply it was, and any new end date. A moderator's rewording of a question that has any reply adds one with who, when, the earlier details, and the earlier title if that changed. Nothing else adds an entry, and none is changed or removed while the question exists.
- "Keep and confirm" adds one entry for each of its two steps. Their order isn't proved, but is checked on every save, which is refused unless the keeping comes first.
- Every reply, history entry and bookmark belongs to a question that exists, and every answer is one of its question's replies.

### What works
Refusing everything would keep those rules, so these are proved to work for people who are signed in, and to do what was asked. That they do nothing else is only proved as far as the rules above go. For example, no proof says that retiring an answer leaves its question and replies in place.
- Anyone but its author can confirm a stale answer, and anyone can challenge a fresh or stale one in words that show.
- Any moderator can settle a challenge or retire an ended answer.
- A moderator can keep and confirm a challenged answer exactly when it's someone else's and would be stale once kept. It's then unchallenged, fresh for twice as long from that moment, up to a year, and vouched for by them, with the same end date. Once that's saved, the same challenge can't be ruled on again.
- A challenger can withdraw, and whoever is allowed above can set, move or remove an end date. A member can do those 20 times in all on one question.
- Whoever NOTES.md allows can accept a reply, though telling whether it's a copy is only tested.
- Each of those is refused if it's out of date: that is, if the question's words, the answer, its challenge, its end date or the reply to accept differ from what the page sent. The page updates itself, so this doesn't prove that the person has read the latest.
- Saving the end date that an answer already has changes nothing. Another day is refused if it's out of range or its time zone is unknown. Finding when a day begins in a zone is only tested, and the zone is whichever the caller names.
- Of two people who saw the same answer, only one can confirm it, however late the other's request comes.
- Anyone can reply to a question, in words that show, until they have 100 replies there, and their words are saved as a new reply.
- Anyone can bookmark a question, and each person counts once among its bookmarks.

### What people are sent
These are proved of the queries themselves. Any words and names that aren't mentioned here are only tested. That includes the start of an answer that a list shows, a challenge's words, the other replies, and the names in "Accepted by" and "Confirmed by".
- A question's screen, and each list that members see, is sent each answer's true status, lifespan, end date and days left, and the true count of bookmarks. An answer is fresh exactly when it's unchallenged, its latest lifespan hasn't run out, and it has no end date that has come. The days left go by whichever end is first. The page picks the best-before date from the two, which is only tested.
- They're also told to mark an answer "Not checked by a coworker" exactly when the last person to accept or confirm it was its author. Accepting marks it just if the reply is one's own, and confirming always clears the mark.
- The Fresh and Stale tabs list only such answers, and count just those among what the search found. Which questions a search, a page, the suggestions or "For you" has is only tested.
- A question's screen gets the accepted reply's own words, and each history entry once, as it was saved. It offers to confirm, or to keep and confirm, just when the reader may.
- The ranking has every stale answer once and no other, each with its true count and the time when it went stale. It's numbered from 1, with the most bookmarked first, and in a tie the one that has been stale for longer.
- The moderators' queue has every challenged answer once and no other, with the oldest challenge first. Their list of ended answers has each of those once and no other, with the earliest end date first.

### Whose a bookmark is
On two boards that differ only in which other people own the bookmarks, anyone, even an admin, gets the same reply or refusal from every query about questions, and from bookmarking or deleting one (src/privacy.stet). The compiler refuses any other export that calls the table's readers. A new reader in the state module would only be covered by tests, until it's added to the claims in src/main.stet.

This says nothing of how long a reply takes, or of what someone can guess from when a count moves. The table isn't made of `Private` rows, since those don't hide a row's key, and a bookmark's key is the secret. Whoever runs the server can read it all on the disk.

### Who gets in
The call that mails a code to join, and then adds the account, is never given an address with a + before its @ (src/main.stet). **Other aliases can't be told from coworkers.** Someone who gets mail at both bo@ and robert@ can join twice, and confirm their own answer or come back after being disabled.

### What a visitor sees
The compiler checks that only src/account.stet and src/reset.stet have exports that a visitor can call (package.stet). Those four calls are for joining, signing in and resetting a password, and it checks that none of them reads the board outside its own transaction. src/main.stet may serve visitors too, and gives them the page and a health check. That nothing leaks from there, from inside those transactions, or through Stet's live updates isn't proved. Tests compare the replies that a visitor gets with and without a question on the board.

## What's only tested
- Every screen, and search, topics, suggestions, formatting and "For you". src/model.tests compares the lists with a plain model's, over generated steps.
- That no answer loses a character that isn't a mark, that a question gets only the topics that were typed or chosen, and that no symbol or emoji changes a search. Those are tried on generated text, on each way of ending a topic, and on every symbol and emoji.
- That one member can't freeze a question. test/crowded_question.py times seven kinds of flood in Chromium, which open in 1 to 4 s where 100 plain replies take 0.7. By hand, the slowest mix that we found took 7 s.
- The numbers beside "For you" and Moderation, and who is offered each button, apart from the two that confirm.
- That the lists of questions load at all.
- That deleting a question is refused if it has changed since it was seen.
- That asking, editing and deleting work for those who may, and all else that's done to accounts.
- That an invitation ends when its sender is disabled or demoted. src/invitations.tests compares which links work with a plain model, over generated steps.
- That members see neither email addresses nor the moderators' lists.
- What an out-of-date screen does, and races, lost replies, crashes and failing disks. That includes a "Keep and confirm" being saved whole or not at all, which rests on its being one change to the store.
- That data from the release before invitations had senders still opens, with its invitations working and its answers marked. That was tried by hand, and so was opening 20,000 answers from the release before end dates.
- A board of 3,000 questions, on which a search took about 15 ms. The list and its search read every question, so they slow as the board grows. By hand, with 14,000 of the longest questions, a search took 1.3 s.

## Finding your way
- share/shelf_life.stet has the sums, and is the place to start.
- In src/, state.stet has the saved data, rules.stet and rules/ have its rules, and access.stet says who may do what. routes.stet lists the files that export what the page calls, whose claims use the definitions in freshness_spec.stet.
- site/src/ has a file for each screen, and app.stet lists them.

The page uses Stet's look, data_table, code_view, viewer_parts, dialog, toasts, tabs, menus, tooltips and MultiSelect. It leaves out three parts that might have fitted:
- data_table, for the list of questions alone. Its rows are short articles, with no columns to sort.
- diff_view, since a replacement is a separate reply and not a revision.
- shortcuts, since the three main screens are each one click away.

## Putting it online
Stet's pages are experimental, and `stet doc KNOWN.pages` lists their known bugs.

For a hosting service, run `stet release --verify --target x86_64-linux-gnu` and then `stet deploy docker`, which adds a Dockerfile and out/backup. Ship everything in out/, and give it these settings. `stet doc DEPLOY BACKUPS` has the rest.
- HOST=0.0.0.0 serves other machines, and PORT is 8080 by default. HOSTS lists the names that people call it by, separated by commas, such as notes.example.com or a router's nas.lan or nas.fritz.box. The server refuses any other, apart from an address or a local name such as localhost.
- STET_BEHIND_PROXY=https says that a proxy in front of it handles TLS. With no proxy, as on a local network, set it to `none`. Passwords and cookies then travel unencrypted.
- DATA is the folder that it saves in, which has to be on a disk that lasts. After the first start, set DATA_THERE=1, so that it won't start empty if that disk is missing. Back it up with `out/backup --from FOLDER --to NEW_FOLDER`, and never with cp.
- ADMIN_EMAIL and ADMIN_PASSWORD add an admin. Use an address that's yours, since its mail can reset the password. If no admin can sign in, a new address adds another. Admins can demote or disable each other.
- WORK_DOMAIN, such as example.com, lets only addresses at that domain join uninvited. **Without it, anyone who can reach the server can join and read the board.** To allow only invitations, see share/joining.stet.
- SMTP is the mail relay's HOST:PORT, and SMTP_LOGIN is user:password@HOST if it needs a login. MAIL_FROM is the sender's address, and SITE_URL is where a mail's links lead.
