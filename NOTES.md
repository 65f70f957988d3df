# Notes

## Rules that must always hold

### Votes and privileges
1. A vote counts at most once toward any topic, however many tags lead there.
2. A vote counts for less at each broader level, and for less as it ages.
3. A member gains a privilege at one score and loses it only below a lower one, so it doesn't flicker.
4. Nobody votes for themselves or twice on one answer.
5. No reply tells anyone but a moderator who cast someone else's vote.

### Questions
6. A question is always as it was asked, changed by just those of its decisions that aren't undone.
   Each decision needs the support of enough different members who hold its privilege in the subject.
7. No edit takes a question out of reach of the subjects in which it was asked.
8. A new edit names only the parts that it changes, so sending text back can't save it from an undo.
9. No post takes a member past their limit of text.

### Corrections and rulings
10. Only a moderator strikes votes, and none strikes a down vote on their own answer.
11. After votes are struck, scores and privileges are what they would have been without them.
12. Only a moderator changes the topic tree, and no topic is ever its own broader topic.
13. After a strike or a merge, every decision that it left without enough qualified supporters is
    listed, and no decision that still has them. Once a decision is ruled on, only the corrections'
    own lists have it.
14. Once a review has saved what it found, nothing removes or changes that.
15. A decision is ruled on at most once, only while it lacks support, and only by a moderator who
    neither supported it nor asked the question.
16. No ruling or clearance changes a score or a privilege. Making or withdrawing a clearance changes
    no decision either.

### Rings
17. Every group that's flagged is a ring.
18. A ring is *certain* if one of its members has exchanged votes with all the others, and with at
    most 49 members in all. `GET /rings` has every certain ring, by itself or inside a larger one,
    whatever anyone else does. It leaves out a flagged group just when one clearance in force has all
    of its members and no certain ring lies within it, and shows every other whole.
19. Only a moderator who isn't one of its members makes a clearance.

### Accounts
20. Once the service has started with `ADMIN_RESET=1`, that admin's earlier password and sessions let
    nobody in. A reset that's refused changes no account, and none adds one or changes a role.

## Other rules

### Votes and privileges
- Reputation is always worked out from the history, so changing a weight or a threshold also changes
  the past.
- Scores are shown rounded down to two places, and may be negative.
- If the clock is set back, votes keep the age that they had at the latest vote, support or correction.
- A vote can't be taken back. Only a strike removes it, and then it can't be cast again.
- Moderators and authors get no privileges from being so. A qualified member may support a proposal
  about their own question.

### Questions
- A closed question takes no answers. It can still be edited, and its answers can be voted on.
- Support can't be withdrawn. A proposal's support is only counted when someone gives it, or gives it
  again.
- An edit is compared with the question only when it's proposed. Titles and bodies have to match
  exactly to count as unchanged, and tags have to show as the same topics in the same order.
- An edit's new tags qualify nobody to support it, and nor do tags that the question only had between
  its first ones and its present ones.
- In characters, a topic's name may have 50, a title 150, a reason 500 and a body 20,000. A member
  may make 20,000 questions, answers and proposals in all, and cast 200,000 votes.
- A question counts toward its author's bytes as they asked it, and an edit toward its proposer's,
  whether or not it's decided. A moderator's reasons don't count.

### Corrections and rulings
- A strike passes over votes that are already struck, even a down vote on the moderator's own answer,
  and is refused if that leaves none.
- A merged topic's id and name stand for the target from then on, and its narrower topics move under
  the target. A topic can't be merged into a narrower one.
- A merge can take privileges away, as when the old topic's parent loses its votes.
- A ruling's limit of 200 ids is on the list as it's sent, repeats included. Its `decisions` are in
  the order in which they were first named.
- Anyone who gave a decision their support counts as its supporter in a ruling, qualified or not.
- `if-undone` gives `not_listed`, and not 404, for an id that's no proposal's.

### Rings
- Rings are found from all up votes that aren't struck, however old.
- A clearance stays in force even if its maker is dismissed. A moderator may withdraw one that they're
  in, and no record of a withdrawn one is kept.
- A clearance's `members` are in the order in which they were sent. The same members can be cleared
  twice, and then stay cleared until both are withdrawn.

### Accounts and names
- An account can't be deleted, since the history depends on it.
- For members' names, "ｶﾞ" is a form of "ガ", but "x²" isn't one of "x2". A member logs in under the
  width that they joined with. An admin who's added by `ADMIN_NAME` is only compared by case.
- Topic names are unique, ignoring case, full-width forms and spaces at either end.
- `ADMIN_RESET` may also be `true`, `yes` or `on`. If it's empty, `0`, `false`, `no` or `off`, the
  start is an ordinary one, and a value that's neither a yes nor a no stops it.
