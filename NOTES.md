# Notes

## Open questions
The spec is a short brief, so these were decided without the owner.

- **What does a link score?** Nothing. Only attached versions count toward the total.
- **What else counts toward the limit?** The whole message. The sending program writes the mail's
  headers and the issue's own text, so the writer reserves a number of bytes for those.
- **When is an issue sent?** As soon as the sending program takes its manifest. The service can't
  see whether the mail then went out, so it assumes that it did, and that can't be undone.
- **May a version go out before it's scored?** No, so nothing reaches readers that the writer hasn't
  looked at. An asset with no scored version holds up its issue, since it can't be left out.

## Rules that must always hold
1. An issue never outgrows its limit, counting every encoded byte and line break.
2. No other selection that fits has a higher total score, and an issue is refused as too large only
   if none fits.
3. Each asset appears exactly once, as an attachment or a link, and one that the writer marked is
   always attached.
4. A link in a sent issue gives the same file forever. Nothing changes it or cleans it away.
5. Only what the writer scored and approved goes out, and readers can't fetch anything else.
