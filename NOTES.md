# Notes

## Open questions
None.

## Rules that must always hold
1. No intake clears while a question is unanswered, a possible match is unreviewed, or a conflict
   found on it hasn't been withdrawn by an officer. That includes a match with a matter that was
   recorded, or a prospect that was opened or changed, a moment ago.
2. No intake clears on a verdict that was given for other named parties, before a widening of
   likeness that affects it, or before its prospect was decided.
3. An officer can clear any undecided intake that has a whole map, no open question, no standing
   conflict and no unsettled match. She can always decline one.
4. Only a compliance officer reviews and decides. A released decision never changes, and a recorded
   verdict is never altered or lost.
5. Nothing that a lawyer is asked, shown or refused depends on matters hidden from her, or on
   another team's intakes, apart from the decision that an officer releases.
6. Stakes are exact: multiplied along each chain, added across chains, and never rounded.
7. Every significant chain is followed, and circular ownership never makes the interview endless:
   no question is asked twice.
8. Every name and former name in the answers reaches the map, unless a correction cuts it off. A
   cleared intake becomes a matter of its team, with the same id and every name on its map.
9. A different spelling or a former name doesn't hide a conflict. Nor does a listed title, suffix or
   legal form, a remark in brackets, or periods between letters, if it would be found without them.
10. Names that are alike just as they're written are alike, and likeness goes both ways. But two
    that end in the same legal form, of those from A/S to s.r.o. in README.md, are alike only if
    they are with it left out of both. That overrides every other rule of likeness.
11. A reused answer counts just as if the lawyer had given it, and she can correct it in the usual
    way. The earlier intake stays as it was, and none of its verdicts counts for the new one.
12. Nobody but the present administrator lists the staff, or gives or ends a post. That's the one
    whom `ADMIN_NAME` names at this start, and never an account that someone joined with.

## Other rules
### People and matters
- The administrator can't hold a post, but is trusted not to appoint an account of their own. One
  who has been replaced can still sign in, and can't be given a post either.
- A lawyer may work on any of her team's intakes, and loses them all when she moves.
- No matter is ever removed, so former clients still count.

### The interview
- Named parties and their significant owners are asked all three questions. Significant subsidiaries
  and sister companies are asked for their former names and subsidiaries.
- A sister company's stake is the common owner's stake in the party times its stake in that company.
  It goes through the strongest common owner alone.
- Stakes in a party add up only across chains that are on the map.
- In a circle, what a company owns of itself goes to its outside owners: 20% of a company that
  indirectly owns 20% of itself is a stake of 1/4. No stake is ever more than the whole.
- An answer is refused if a company's shares on the map would pass 100%, or if another answer gives
  the same holding a different share. To change a share that two answers give, first take it out of
  one.
- If a correction cuts someone off from the parties, they leave the map. The answers about them are
  kept, and count again if they return.
- Within an intake, names that differ only in case, repeated spaces, periods or commas are one
  entity. Two people who share a name need something to tell them apart, as in "John Smith (b.
  1970)". A way of writing it that's compared differently, as "J.P. Morgan" is after "JP Morgan",
  counts as one of the entity's former names.

### Reusing answers
- The earlier intake is one of the lawyer's present team that named the same entity as a client, so
  likeness or a former name isn't enough. If two cleared at once, it's the one with the greater id.
  It makes no difference who opened it.
- Each question that a reused answer raises gets its earlier answer too, as it was written, under
  the new intake's own threshold.
- Answers are reused only as an intake opens, and not for a question that a later answer or party
  raises. If they would be refused, the request gets that refusal and opens nothing.

### Likeness
- Sharing only a title, a suffix, a remark or a legal form doesn't make names alike. But these can
  still serve as words or initials, so "Dr. J. S." is like "Dr. John Smith".
- Initials may spell a title, a suffix or a shared word. So "D. R. Smith" is like every Smith, and
  "J.R. Ewing" is like "J.K. Ewing".
- A name of only titles, suffixes, remarks and legal forms is compared as written, and also without
  its legal forms. Its titles and endings match ordinary words too, so "Dr. Asa" is like "Asa
  Smith".
- A name of single letters is like any name that has each of them as a word, as often as it does. So
  "J&J" is like "J & J Snack Foods", though not "Mary J. Blige". A digit is needed only once.
- A name that has only passed-over words is like any name that begins with the same one, "the"
  aside, so "SAS AB" is like "SAS Institute", though not "Zenith SAS".
- A title is at the start if only titles and remarks come before it. A suffix or a legal form is at
  the end if only suffixes, legal forms and remarks follow it, and it isn't the name's first word.
- For rule 10, a name's legal form is the longest that fits, with no typo. So "Sdn Bhd" and "Bhd"
  differ, as do "S.A.S." and "A/S". "M&S A/S" ends in A/S, and "N.A.S.A." in no form. Names that end
  in several of the same forms have to be alike without each in turn, and a form that's repeated is
  left out once. A last name can be taken for a form, so "J. Asa" isn't like "John Asa".
- Dotted letters spell one word, and one more for each group that spaces set apart, as in
  "I.B.M. U.K.". The word may stop where a legal form starts, as in "B. P. p. l. c.".
- A remark may come between the parts of a split word. A part, or the other name's word, may be one
  that's spelled, hyphenated or abbreviated, so "A.T. & T." is like "ATT Mobility", as "AT & T" is.

### Matches
- A prospect is compared as its saved map stands, even one that would get `outdated_map`. A declined
  one's named opponents don't count, even if they own its client.
- A match shows the entity's strongest tie to each side, which is to one party, through one holder.
  Among equals, it goes by the order that the parties had when they or their sides last changed. So
  reordering them changes no match, though the lawyer's map may then show another of the equal ties.
  A map that's too tangled to draw in that order goes by the present one.
- A tie's stake adds up all of that holder's chains, and is exact. Its path is the strongest chain
  by rounded shares, so it may be the weaker of two that differ by less than about two parts in a
  million for each holding in them.

### Verdicts
- A match's latest verdict is the one that counts. An id that a request names twice gets one
  verdict.
- A `no_conflict` or `waived` verdict counts just while all of these are as they were when its match
  was listed, so it counts again if they change back.
  - The entities that the intake names, and their sides. Their order doesn't count, and "ACME" for
    "Acme" changes no party.
  - The entity's names, and the stakes and paths that its match shows. So a second opponent that it
    turns out to own lapses the verdict only if the match then shows that tie.
  - For a matter, its revision, which every amendment raises.
  - For a prospect, whether it's decided, its named parties and their sides, which of its entities
    are alike, and their names, former names and roles. Those names count as written, so retyping
    "Globex" as "GLOBEX" lapses it, but their order doesn't count.
  - The version of likeness. A decided intake keeps the one that it was decided under, so its
    matches keep their ids unless a release changes which of a prospect's entities are alike. A
    match whose names are no longer alike isn't listed, but its verdicts stay on record.
- A `conflict` stands under its match's id, even if that match changes or goes. Ending it takes
  `withdraws`, even from the officer who found it. Withdrawing it by an id that's no longer listed
  settles no match, so one that comes back is unreviewed.
- A request to review that gets `changed`, or after that `conflict_stands`, saves nothing.

### Decisions
- Every intake waits for an officer, even with no matches, since the wait would otherwise tell the
  lawyer something.
- A clearance's refusals come in the order `decided`, `unanswered`, `outdated_map`, `changed`,
  `conflict`, `unreviewed`.
- A clearance gets 409 `changed` if any matter is saved while it's being checked. Another intake
  that's opened, changed or declined meanwhile causes that only if it changes this one's matches.
  Sending it again checks afresh.
- A clearance ignores `keep_prospect`, and its decision doesn't show it.
