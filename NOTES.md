# Notes

## Rules that must always hold

These are about lines as they were read. README.md's limits give the lines that are known to be misread.

1. Every stock code on the list belongs to exactly one family.
2. No two variants in a family have identical choices, or are shown with identical ones.
3. Oils, sprays, testers and gift sets are never treated as duplicates of one another.
4. What a merchandiser has split or joined stays that way, whatever is imported later.
5. A gift set is never linked to a tester, to another set, or to a bottle that it doesn't describe.
6. The catalog is the draft that a merchandiser reviewed, and only the next commit changes it.
7. A set has the same pieces and links, whether "+" parts them or one of the joiners below, but
   for the limits that README.md gives under "Parting a set's pieces".
8. An amount of tolas gives the same size and family in each way of writing it that README.md lists.
9. Two sets that differ in which pieces are testers are never duplicates, and a tester piece is never
   linked.
10. A code that was set apart never changes family because another is withdrawn or returns.
11. Lines of different genders never share a family unless a merchandiser's split or join holds them
    there, and a piece is never linked to a bottle of another gender.
12. Which alias or mark led to a listed fragrance changes no family, variant or link.
13. A size that a family shows for a line is never more than 0.05 ml from the size that was read. For a
    pack, that's what one bottle holds.
14. A line that's looked up in the stock list shows its sizes exactly as they were read.
15. Changing the capitals of a house's or a concentration's name, or swapping that name with one of its
    aliases, moves no code to another family, but for the limit on an earlier release's families that
    README.md gives under "Correcting the vocabulary".
16. A pinned code that becomes another product is reported as `held`, whether or not it was withdrawn in
    between, unless an earlier release withdrew it.

## Other rules that a user would notice

Codes and names:

- Codes are compared exactly, and have 1 to 64 bytes, with no space at either end. A list that has a code
  twice is refused. A code such as "..", or one with a line break, is in the lists, but `GET /stock/:code`
  gets 400 for it.
- A line is read when it's uploaded, so a new release reads it afresh only at the next upload.
- Arabic commas and semicolons, and full-width characters, count as their plain ones, except that an
  Arabic comma is never part of a number.
- A line's house is the one that comes before its name, or else the last that it names.
- Lines or pieces that are shown with the same house, name and gender are the same fragrance, whatever
  came between the words, as in "Haramain Oud Al Haramain" and "Haramain Oud Al (Haramain)". With no
  house before it, "Oud Al (Haramain)" is "Oud Al", which is another fragrance.

Forms and sizes:

- "Oil", "spray" or a unit with a form overrules the concentration's form. If they contradict each
  other, the form is unclear.
- A size given in two units has to agree within a tenth, and the unit that the vocabulary lists first
  is used. Otherwise the size is unclear. Sizes are kept to four decimal places of a milliliter.
- A pack such as 3 x 20 ml is a size of its own, and not a gift set.
- A whole number before a fraction ends the name if it's over 4 or follows "No", as in "Mukhallat 2000
  1/2 tola" or "No 5 tola 1/4". With "and" between them, it's an amount if it's 1 to 10. "و" does that
  only after the unit, and for a number in digits, as in "2 تولة وربع".
- A bracket, a "|" or a spaced dash also parts a number that's a word, as in "The One - tola", and parts a
  number from a fraction of any unit, as in "2 - 1/2 oz". "100 - ml" and "1 - and 1/2 tola" aren't parted.
- The number words that make a bare "tola" unclear go up to a hundred in English and ten in Arabic.
- A point starts a number after a space, a dash, a joiner, an opening bracket, "3x" or `3*`, as in
  "Musk-.25 tola". After a word it doesn't, so "EDT.50ml" is 50 ml.

Genders and listed fragrances:

- A marked line that isn't listed isn't the plain fragrance. Its gender ends its name, even if that's just
  a house or a code, as in "Chloé Women".
- A line with no gender isn't "of a different gender" from one that has one. So "SauvageMen", which has no
  mark, is placed and linked with an unlisted "Sauvage Men".
- A piece with marks of two genders is read as such a bottle is. It keeps them in its name, has no gender,
  matches nothing, and is unclear.
- Ignored words don't count in an entry's name or alias. `two_meanings` is about the later of the two.

Families:

- A new family is named for its first line, with "Gift Set" at the end if that's a set. For a split with no
  `name`, that's the line of the first code that was named. A blank `name` gets 400.
- A family's variants come in the order of bottles for sale, testers and then sets. Bottles go by form,
  concentration, how many are in the pack, and then the size that was read.
- Lines are duplicates only if they give a size and a form, and for a spray a concentration. Every piece of
  a set has to. "Musk 1/4 tola" and "Musk CPO 1/4 tola" are two variants, since only one gives a concentration.
- A withdrawn code goes back to its family, which has kept its id and name, unless a lookalike has taken its
  place.
- If an earlier release withdrew a code that was set apart, its description wasn't saved, so it needs the
  same choices to get its family back. If those weren't saved either, any vague line of the same fragrance does.
- If an edit to the vocabulary makes lookalikes of two codes in one family, one whose choices it left
  alone stays. Either counts as older than a new or reworded line.
- A code stops being set apart once it's joined, or listed as another product, as clear enough to be a
  duplicate, or with both another description and other choices. A respelled name in the vocabulary is no
  other choice.
- When houses become one, a set-apart code keeps the family that it was last in, even if it once had
  another under the new name. A family that a join put under the new name counts as already under it.
- When a missing house is added, pinned codes stay, and the rest go to a new family, without any rename.
- Two sets would be alike once rounded even if their pieces are in another order or have other links,
  since neither is a choice.

Parting a set's pieces:

- A line is a gift set if it has a word for one, or a "+" after a size. No other joiner makes it one.
- The joiners are "with", "w/", "and", "&", "/", a comma and a semicolon. One parts pieces as "+" does, if it
  comes after a piece's size with no word of a name between, and what follows has a name or a size of its
  own. A house after punctuation is no new piece. "W/o", and Arabic "و" and "مع", part nothing.
- "And", "&", a comma or a semicolon also parts two pieces that each have a size, even after a name. So "EDT
  100ml with Pouch, Deo 75ml" is just two pieces, since the pouch has no size. A comma or a semicolon parts
  them first.
- But for README.md's limits, the same size in another unit is a new piece only if it has a name or a kind of
  its own, as in "EDT 100ml, 3.4oz Gel" or "EDT 100ml with EDP 3.4oz". After a slash, a name that follows it
  doesn't count, as in "100ml / 3.4oz for Men".
- Where a concentration or a word for a tester has a joiner on each side, a word parts the pieces rather than
  punctuation, as in "100ml, EDT with Deo 75ml". In "100ml, EDT, Deo 75ml" the first comma does.
- "With", "w/", "and" or "&" is dropped if it parts nothing after a size, or is beside a word for a
  set. A first piece called "With Love" needs a colon before it.
- "EDT 100ml + tester" is a retail bottle, and a tester of it with no size. After another joiner, as
  in "Set EDT 100ml, tester", the word parts nothing and marks the bottle.
- A mark is never a piece, or a piece's name, and doesn't change where pieces part. With a joiner on each
  side, or after the last, it stands in the piece before, except that in "+ (W), Musk" the "+" parts first.

Reading a set's pieces:

- A credit to the set's house isn't a piece's name, after "by" or as in "5ml - Chloé". In "Chloé 5ml" and
  "5ml Chloé" it is.
- A house after a set's last named piece is just that piece's, so "Sauvage Set EDT 100ml + Deo 75ml -
  Dior" has no house and no link, and is unclear.
- A piece takes the form and concentration that it leaves out from the first piece if it's more of that, and
  otherwise from the heading, unless it gives others. One that says it's an oil takes neither. But if the first
  piece has no name, the heading's form and concentration are read as part of that piece alone, whatever it gives.
- A set's size is unclear if a piece has sizes that can't be read or settled, but not if it has none.
- A word for a tester still opens a line after punctuation or ignored words, and still comes straight
  before a word for a set if it's in brackets.
- With several genders, a piece has the set's name if it's of the same house and both names lead to one
  entry, as "Savage" and "Sauvage" do. A heading's marks go to the first piece if that has no name or mark of
  its own.
- A piece under an alias of the set's name takes the set's gender only if it holds a mark or matches an entry
  of that gender.
