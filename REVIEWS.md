# Reviews

## 2027-01-09, at 153915c

One bug was found, and it's about time. No lost data or panic was seen, and no wrong score,
privilege or list while the clock was right.

### What was tried
All of it was sent over HTTP to the built server.
- Clearances: altered ids to get past `own_group`, retries under one key across a restart and a
  dismissal, eight withdrawals at once, a group that grows, and data from the build before them.
- Racing joins, votes and rulings. Over 70 unusual names for topics and members, malformed edits, cursors
  and ids, and 200 of the longest questions. An admin who dismisses themselves.
- The large community below: profiles, a decision, rings, strikes and merges. Three kills during its
  reviews gave the same lists as none.
- The gaps that README.md and NOTES.md name, which are listed last.

Votes on other dates were written by a scratch build with a shifted calendar. The committed build
then opened that data, and gave every result here.

### Bug: merging topics that nobody has used holds up rulings for minutes
**Input.** A community with about four years of history:
- 5,055 topics, in four levels of 5, 50, 500 and 4,500.
- 30,000 questions, each tagged with one root and three random topics of the narrowest level.
- 2,000 members and 540,000 up votes, about 400 a day, four to an answer. Member number i writes
  answers in proportion to 1 / (i + 20), so the best has 5,900 votes.
- 28,500 decided edits, by random pairs of qualified members.

A moderator makes 20 new topics and merges them in ten pairs. They strike one vote, and then uphold a
decision that was already listed.

**Right answer.** The ruling is accepted within seconds. Those topics have no questions, votes or
narrower topics, so merging them can't change any decision. On this data a strike's review takes 0.2
to 0.3 s, and README.md gives 0.7 s for a merge's review with 450,000 votes.

**What it did.** One such merge took 29 s to review. After the ten, `POST /rulings` gave 409
`review_running` for 215 s, and in another run for over 270 s. The reviews added nothing to the list.
Other writes weren't held up. At that rate, tidying a hundred topics stops all rulings for over half
an hour.

### For the owner to decide
Each of these was seen. README.md or NOTES.md allows most, but each could hurt. The worst are first.
1. **One vote under a wrong clock wipes out everyone's reputation.** After a vote dated ten years
   ahead, a member with 60.00 and `editing` had 0.00 and nothing. Putting the clock right and striking
   that vote restored nothing, and later grants were dated 2037. README.md warns of this, but
   SPEC.md says that scores are then as they would have been without it. Should the jump be refused?
2. **Three new accounts can rewrite any question, and aren't flagged.** One gave each of the other
   two 5 votes under a root topic. Those two then retitled someone else's question in a narrower one.
   Votes that go one way aren't a ring. Should they be flagged too?
3. **An undo can leave the spam in place.** An unsupported edit set a title to 广告. An honest edit
   then fixed the body and sent the title back unchanged, as a form would. Undoing the first gave 201
   and took it off the list, but the title was still 广告. Should unchanged text count as edited?
4. **Undoing a change of tags leaves what was done under them.** An unsupported edit moved a question
   to 闲聊, where three members with privileges only there closed it. After the undo it was back in
   物理 and still closed, and nothing was listed. Should that closing be listed?
5. **A clearance hides later cheating, even once its maker is dismissed.** A moderator cleared four
   accounts with no votes, and was dismissed. Two of them then gave each other 15 votes, enough for
   every privilege, and `GET /rings` didn't show them. This bears on the open question in NOTES.md.
6. **A moderator can merge their way to privileges.** One with 150 points in a small topic merged it
   into 数学, and held all three there at once. Should that take another moderator?
7. **A ring of two teams is missed.** Two teams of ten each gave 5 votes to the other team, and
   traded two each way with 100 ordinary members. That's 70 points apiece, and nothing was flagged.
8. **An undo stays after the decision gets its support back.** Striking an up vote listed an edit,
   which was undone. Striking a down vote then made up for that, and the edit stayed undone.
9. **Any moderator can erase a clearance,** even one who's in it. The API keeps no trace of it.
10. **Names can look the same.** Beside 数学, a topic can be named 数学 plus an invisible U+FE0F or
    U+3164. Beside 小林, a member can join as ⼩林, with the radical U+2F29, and "𝐚dmin" is free too.
    Yet the topics "ℝ" and "L²" are refused once "R" and "L2" exist, and looking them up gives those.
11. **A retried `/join` gives 409 `taken`,** even under the same `idempotency-key`. The account was
    made, but someone who lost the first reply isn't told that it's theirs.
