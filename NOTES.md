# Notes

## Open questions for the owner
- **Which of two rates is more specific, if each names a field that the other leaves open?** The
  spec doesn't say. We take its order of fields as their order of importance: track, album,
  territory, format, period. The first field that only one of the rates names decides. So a rate for
  a track beats one for an album, a territory and a format together.
- **Should a short period beat a long one around it?** We say no, since the spec ranks rates by which
  fields they name. A rate for March and a different one for the whole year conflict in March.
- **Do equally ranked rates conflict if they pay the same?** We say no. The sale is priced once, by
  the rate whose id sorts first, and its explanation names the others.
- **What is a rate?** We take it to be a percentage of the sale's amount, in a single currency.

## Rules that must always hold
1. Every sale is priced once, unmatched or ambiguous, and those counts add up to the sales put in.
2. A general rate never beats an applicable rate of higher precedence.
3. Equally ranked rates that disagree are all reported, and none of them is used.
4. After a rate edit, every sale has the price that it would get if it were added afresh.
5. A rate edit revisits only the sales that the old or the new rate covers.
6. A batch or an edit is saved whole or not at all, whatever fails and whoever else is working.
7. A damaged store is reported, and is never read as other figures.

## Other rules
