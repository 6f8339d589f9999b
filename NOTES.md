# Notes

## Open questions for the owner
The brief leaves these open. Each says what the app does until you decide otherwise.

1. **How long is a month?** It's 30 days, so that doubling is exact, and a year is 365. The lifespans are 30, 60, 120, 240 and 365 days.
2. **Can a fresh answer be challenged?** No, since the brief offers that "once it goes stale". If one goes wrong early, anyone can reply, and the asker or a moderator can accept that reply in its place.
3. **Does an answer that survives a challenge become fresh?** No. It goes back to being stale, with the lifespan that it had earned, until someone confirms it. Otherwise a moderator could renew their own answer by settling a challenge to it.
4. **May a moderator settle a challenge that they made, or one to their own answer?** Yes, or a workplace with one moderator would be stuck. The history shows who settled it.
5. **May an asker or a moderator accept their own reply?** Yes, once for each reply. It gets one month, and only other people can give it more.
6. **Who counts as a coworker?** Anyone who can reach the server and confirm an email address, unless WORK_DOMAIN limits that. Someone with two accounts counts as two people.

## Rules that always hold

### Who may see and do what
- A **visitor** who isn't signed in sees nothing of the board.
- A **member** reads every question, reply and history. They ask, reply, bookmark, and confirm or challenge a stale answer.
- A question's **asker** accepts a reply to it, or replaces its answer, except while that's challenged.
- A **moderator** can accept a reply to any question. Only moderators settle challenges, and see the stale answers ranked by bookmarks. They can also edit or delete any question, delete replies, and invite or disable members.
- An **admin** is a moderator who also gives out roles.
- Nobody sees who has bookmarked what, but only how many have. Only moderators see email addresses.

### Shelf life
- An answer is fresh only until its latest lifespan runs out.
- Every newly accepted answer starts at one month, even one that replaces another.
- Each confirmation doubles the lifespan, up to a year, counted from that confirmation.
- Nobody can confirm their own answer.
- Only a moderator who didn't write it can bring back a former answer. So its author can't renew it that way, and an asker can't undo a ruling.
- Only a stale answer can be confirmed, so two people confirming at once extend it only once.
- Only a stale answer can be challenged. That reopens its question, and nobody can confirm it until a moderator has settled the challenge.
- A reply's words never change once it has been accepted, since people have vouched for them.

### Honesty
- Nobody asks, replies, confirms or challenges in someone else's name, or rewrites someone else's reply.
- Every change to an answer goes in its question's history, which is never rewritten.
- Each person counts once among a question's bookmarks, and only they can add or remove theirs.

## Other rules that a user would notice
