# Notes

## Open questions
None.

## Rules that must always hold
1. No intake clears while a possible match is unreviewed, or a question is unanswered. That includes
   a match with a matter that was recorded, or a prospect that was opened or changed, a moment ago.
2. Nothing that a lawyer is asked, shown or refused depends on matters hidden from her, or on another
   team's intakes, apart from the decision that an officer releases.
3. Stakes are exact: multiplied along each chain, added across chains, and never rounded.
4. Every significant chain is followed, and circular ownership never makes the interview endless:
   no question is asked twice.
5. A different spelling or a former name doesn't hide a conflict. Nor does a listed title, suffix or
   legal form, a remark in brackets, or periods between letters, if it would be found without them.
6. Only a compliance officer reviews and decides, and a released decision never changes.
7. Names that are alike just as they're written are alike, and likeness goes both ways. But two that
   end in the same legal form, of those from A/S to s.r.o. in README.md, are alike only if they are
   with it left out of both. That overrides every other rule of likeness.
8. Every name and former name in the answers reaches the map, unless a correction cuts it off. A
   cleared intake becomes a matter of its team, with the same id and every name on its map.
9. An officer can clear any undecided intake that has a whole map, no open question, no standing
   conflict and no unsettled match. She can always decline one.
10. No intake clears on a verdict given for other named parties, or before a widening of likeness
    that affects it.
11. No intake clears while a conflict found on it hasn't been withdrawn by an officer.
12. A recorded verdict is never altered or lost.
13. No intake clears on a verdict that was given before the other intake was decided.
14. A reused answer counts just as if the lawyer had given it, and she can correct it in the usual
    way.
15. Reusing an intake's answers leaves it as it was, and none of its verdicts counts for the new one.
16. Nobody but the present administrator lists the staff, or gives or ends a post. That's the one
    whom `ADMIN_NAME` names at this start, and never an account that someone joined with.

## Other rules
- A significant stake is 25% or more, unless the firm sets another.
- Every matter is confidential: a lawyer sees only her own team's.
- Sister companies count. A significant owner is asked about its other subsidiaries, and such a
  company's stake is the owner's stake in the party times its stake in that company. It goes through
  the strongest common owner alone.
- A decided intake is still compared with every matter and prospect.
- A prospect is compared as its saved map stands, even one that would get `outdated_map`. A declined
  one's named opponents don't count, even if they own its client.
- A clearance ignores `keep_prospect`, and its decision doesn't show it.
- Anyone who can reach the server may create an account, which can do nothing until it has a post.
  The administrator holds no post and sees no case, but is trusted not to appoint an account of
  their own. One who has been replaced can still sign in, but can't be given a post either.
- A lawyer is in one team, and shares all of its intakes. She loses them when she moves.
- Every intake waits for an officer, even with no matches, since the wait would otherwise tell the
  lawyer something. An officer may decline at any time.
- Named parties and their significant owners are asked all three questions. Significant subsidiaries
  and sister companies aren't asked about their other owners.
- Stakes in a party add up only across chains that are on the map. Nobody is asked who is behind a
  holder that's too small to follow.
- In a circle, what a company owns of itself goes to its outside owners: 20% of a company that
  indirectly owns 20% of itself is a stake of 1/4. No stake is ever more than the whole.
- Within an intake, names that differ only in case, repeated spaces, periods or commas are one
  entity. Two people who share a name need something to tell them apart, as in "John Smith (b.
  1970)".
- If an answer writes an entity's name in a way that's compared differently, as "J.P. Morgan" is
  after "JP Morgan", that way counts as one of its former names. An intake that cleared before this
  rule never gains such names, so its matter needs amending by hand.
- Every name on the map is compared, significant or not, and whichever side either is on.
- Names are alike despite case, accents, punctuation, legal forms, word order, initials, extra words
  in one of them, and typos: one in a word of 4 to 7 letters, and two in a longer one. Different
  scripts, nicknames and acronyms aren't matched, so give those as former names.
- Sharing only a title, a suffix, a remark or a legal form doesn't make names alike. But these can
  still serve as words or initials, so "Dr. J. S." is like "Dr. John Smith".
- Initials may spell a title, a suffix or a shared word. So "D. R. Smith" is like every Smith, and
  "J.R. Ewing" is like "J.K. Ewing".
- A name of only titles, suffixes, remarks and legal forms is compared as written, and also without
  its legal forms. Its titles and endings match ordinary words too, so "Dr. Asa" is like "Asa Smith".
- A name of single letters is like any name that has each of them as a word, as often as it does. So
  "J&J" is like "J & J Snack Foods", though not "Mary J. Blige". A digit is needed only once.
- A name that has only passed-over words is like any name that begins with the same one, "the"
  aside, so "SAS AB" is like "SAS Institute", though not "Zenith SAS".
- A title is at the start if only titles and remarks come before it. A suffix or a legal form is at
  the end if only suffixes, legal forms and remarks follow it, and it isn't the name's first word.
- For rule 7, a name's legal form is the longest that fits, with no typo. So "Sdn Bhd" and "Bhd"
  differ, as do "S.A.S." and "A/S". "M&S A/S" ends in A/S, and "N.A.S.A." in no form. Names that end
  in several of the same forms have to be alike without each in turn, and a form that's repeated is
  left out once. A last name can be taken for a form, so "J. Asa" isn't like "John Asa".
- Dotted letters spell one word, and one more for each group that spaces set apart, as in
  "I.B.M. U.K.". The word may stop where a legal form starts, as in "B. P. p. l. c.".
- A remark may come between the parts of a split word. A part, or the other name's word, may be one
  that's spelled, hyphenated or abbreviated, so "A.T. & T." is like "ATT Mobility", as "AT & T" is.
- An answer is refused if a company's shares on the map would pass 100%, or if another answer gives
  the same holding a different share. To change a share that two answers give, first take it out of
  one.
- If a correction cuts someone off from the parties, they leave the map. The answers about them are
  kept, and count again if they return.
- Answers are reused from the intake of the lawyer's present team that cleared last, of those that
  named the new intake's first-listed client as a client. The greater id breaks a tie. The two names
  have to be one entity, so likeness or a former name isn't enough. It makes no difference who opened
  that intake, or how its matter has been amended since.
- Each open question that the earlier intake has an answer for gets it, as it was written, and so
  does each question that this raises, under the new intake's own threshold. That includes an answer
  that the earlier intake kept about someone whom a correction had cut off.
- Answers are reused only as an intake opens, and not for a question that a later answer or party
  raises. If they would be refused, the request gets that refusal and opens nothing.
- A match shows the entity's strongest tie to each side, which is to one party, through one holder.
  Its path is the strongest chain, or very nearly, and its stake adds up all of that holder's chains.
  Among equals, it goes by the order that the parties had when they or their sides last changed. So
  reordering them changes no match, though the lawyer's map may then show another of the equal ties.
  A map that's too tangled to draw in that order goes by the present one.
- The path is chosen by rounded shares. If two chains' stakes differ by less than about two parts in
  a million for each holding in them, it may be the weaker one. The stake is exact either way.
- A review settles a match only while the entity's names, and the stakes and paths that it shows,
  are as they were reviewed, and the matter hasn't been amended. So an owner's verdict still counts
  if it turns out to own a second opponent, unless its match then shows that tie: a larger stake, or
  an equal one in an opponent who was listed first.
- A prospect lapses a verdict only by being decided, by a change of its named parties or their sides,
  or by a change in which of its entities are alike, or in their names, former names or roles. Those
  names count as written, so retyping "Globex" as "GLOBEX" lapses it, but their order doesn't count.
  The verdict counts again if the prospect changes back.
- A match's latest verdict is the one that counts. An id that a request names twice gets one verdict.
- A `no_conflict` or `waived` verdict on a standing conflict needs `withdraws`, even from the officer
  who found it. A request that gets `changed`, or after that `conflict_stands`, saves nothing.
- A `no_conflict` or `waived` verdict counts only while the same entities are named, on the same
  sides, as when its match was listed. So "ACME" for "Acme" changes no party, and the verdict counts
  again if its parties and its match come back.
- A release that widens likeness gives every match of an undecided intake a new id, so all of those
  verdicts lapse, and its conflicts stand under their old ids. A decided intake's matches keep their
  ids and verdicts, unless the release changes which of a prospect's entities are alike. One whose
  names are no longer alike isn't listed, but its verdicts stay on record.
- A `conflict` stands under its match's id, even if that match changes or goes. It can still be
  withdrawn by that id, but that settles no match, so one that comes back is unreviewed.
- A clearance's refusals come in the order `decided`, `unanswered`, `outdated_map`, `changed`,
  `conflict`, `unreviewed`.
- A clearance gets 409 `changed` if any matter is saved while it's being checked. Another intake
  that's opened, changed or declined meanwhile causes that only if it changes this one's matches.
  Sending it again checks afresh.
- A clearance gets 409 `outdated_map` if an earlier release saved the map without one of the
  answers' spellings. Sending any answer again redraws it.
- Matters can be amended but never removed, so former clients still count.
- An intake has at most 1,000 names and 4,000 stated stakes, and a matter 10,000 parties. A share's
  numbers fit in 64 bits. An answer gets 422 `too_tangled` if the exact arithmetic would pass a fixed
  budget, as with 500 owners of a party that has 500 subsidiaries.
- Reusing answers may take up to 60 seconds. If that's too little, nothing is opened.
- A request's body is at most 2 MB, so a matter with very long names fits fewer parties.
- A screening has to end within 60 seconds, and find no more than about a million matches. Similar
  names use up the time long before that: 30 open intakes for one group of 900, with 27,000 matches
  each, get 504 for their matches and 503 on clearing, and 20 take most of a minute for each page.
  An intake that can't be screened can't be reviewed or cleared, but can still be declined.
