# Notes

## Open questions
- **Who "may still be living"?** The spec doesn't say. Here it's anyone with no recorded death,
  unless they were certainly born more than 125 years ago.
- **Is the birth date all that a sharing edition should withhold?** Other facts can give it away,
  so those are withheld too.

## Rules that must always hold
1. Every descendant gets one number and one full entry. Someone who descends through two lines is
   cross-referenced from the other.
2. A date that I'm not sure of is never printed as if I were, and nor is an age worked out from it.
3. A sharing edition never gives the birth date of anyone who may still be living.
4. What the book calls a relative is what they really are to the reader.
5. A mistake in my file is pointed out by its line, and never quietly turned into a wrong book.
6. My research file is never overwritten.
