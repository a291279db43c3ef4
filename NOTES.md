# Notes

## Open questions
- **What stake is significant?** SPEC.md doesn't say. It's 25% or more, unless the firm sets another.
- **Which matters are confidential?** All of them are treated so: a lawyer sees only her own team's.
- **Do sister companies count?** They do here. A significant owner is asked about its other
  subsidiaries, and such a company's stake is the owner's stake in the party times its stake in that
  company.
- **Should a declined or undecided intake count against later ones?** It doesn't here. Only matters
  are compared, and an intake becomes a matter when it clears.

## Rules that must always hold
1. No intake clears while a possible match is unreviewed, or a question is unanswered. That includes
   a match with a matter that was recorded a moment ago.
2. Nothing that a lawyer is asked or shown depends on matters hidden from her, apart from the
   decision that an officer releases.
3. Stakes are exact: multiplied along each chain, added across chains, and never rounded.
4. Every significant chain is followed, and circular ownership never makes the interview endless:
   no question is asked twice.
5. A different spelling or a former name doesn't hide a conflict.
6. Only a compliance officer reviews and decides, and a released decision never changes.
