# Notes

## Open questions

- **Is an upload the whole stock list, or additions to it?** It's taken as the whole list. A code
  that it leaves out is withdrawn from the draft, and goes back to its family if it's listed again.
- **What becomes of two codes for the same product?** They are taken as duplicates, and share one
  variant that lists both codes. Neither is dropped.
- **How much is a tola?** Shops use 11.66 ml or 12 ml, so the uploaded vocabulary has to say.
- **After a split, which side gets a code that's new?** The family that was split, unless every line
  of that fragrance was moved out of it. The service doesn't guess why a split was made.

## Rules that must always hold

1. Every stock code on the list belongs to exactly one family.
2. No two variants in a family have identical choices.
3. Oils, sprays, testers and gift sets are never treated as duplicates of one another.
4. What a merchandiser has split or joined stays that way, whatever is imported later.
5. A gift set is never linked to a tester, to another set, or to a bottle that it doesn't describe.
6. The catalog is the draft that a merchandiser reviewed, and only the next commit changes it.
