# Notes

## Open questions
SPEC.md is a brief, so these are my answers until the owner gives others.
- **Are the numbers right?** SPEC.md gives no weights, thresholds or quorums. Mine are in README.md.
  Reputation is always worked out from the history, so changing one also changes the past.
- **Should a decision that lost its support be undone?** SPEC.md only says to list it, so it stands.
- **Is a merge retroactive?** I read "replays the history" as: the two topics were always one. So a
  merge can take privileges away, as when the old topic's parent loses its votes.
- **May a vote be taken back?** No. Otherwise a friend could lend a vote until a privilege is gained,
  and leave nothing for a moderator to find. Only a strike removes a vote.
- **What is a group that mostly votes for each other?** I go by the up votes that its members cast,
  and not those they receive. A very small, honest community fits that too, so a flag does nothing
  until a moderator acts on it.

## Rules that must always hold
1. A vote counts at most once toward any topic, however many tags lead there.
2. A vote counts for less at each broader level, and for less as it ages.
3. I gain a privilege at one score and lose it only below a lower one, so it doesn't flicker.
4. After votes are struck, my scores and privileges are what they would have been without them.
5. No question is edited, closed or reopened unless enough different members who hold that privilege
   in its subject support it.
6. After a strike or a merge, every decision that it left without enough qualified supporters is
   listed, and no decision that still has them.
7. Nobody votes for themselves or twice on one answer, and only a moderator strikes votes or changes
   the topic tree.
