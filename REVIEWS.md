# Reviews

## 2027-01-08, at 99b1cd8

I read the code, and sent the built server about 250 handwritten lines, 120,000 random ones, and 9,000
pairs that differ only in their joiners, aliases or marks. I also tried the edges of rounding, edits to
the vocabulary between uploads, withdrawn codes that return, odd codes, strangers, repeated uploads,
six callers at once, and killing the server during uploads of 20,000 lines.

Nothing panicked, no code was lost or listed twice, and a killed upload left the list whole. I found no
fault in rounding. I didn't try damaged data files, or data from an earlier release.

### Bugs, worst first

Each starts on a fresh service, with the example vocabulary unless it says otherwise. No line in 4 to 7
is listed as unclear.

1. **Correcting a house's name loses its families' ids and renames, and new lines stop following a join.**
   - Input: call the house "Haramain", with the alias "Al Haramain". Upload A "Al Haramain Amber Oud EDP
     60ml", B "Al Haramain Madinah EDP 100ml" and C "Al Haramain Medina EDP 50ml". Rename A's family "Amber
     Oud Gold Edition", and join C's into B's. Upload the same lines with the example vocabulary, which
     has that name and alias the other way round. Then add D, with B's description.
   - Right: both families just show the new house, and D shares B's variant. NOTES.md says that a family
     keeps its id and name through imports, shows its house as the vocabulary now writes it, and takes new
     lines after a join. Its only exception is a house that was missing.
   - Got: A is in a new family, "Amber Oud", and its old id gets 404. D gets a second Al Haramain
     "Madinah", and a set's piece of that bottle is `ambiguous`.

2. **A pinned code that returns as another product becomes a duplicate, and isn't reported as `held`.**
   - Input: upload A "Dior Sauvage EDT 100ml" and B "Dior Savage EDP 60ml", and join them. Upload A alone.
     Then upload A, and B as "Chanel Allure EDT 100ml".
   - Right: `held` is ["B"], which README.md gives for codes "now read as another product, but left where
     a merchandiser put them". It is, if B wasn't withdrawn in between.
   - Got: `added` is ["B"] and `held` is []. The Chanel bottle shares A's variant of Dior "Sauvage",
     nothing is unclear, and the commit goes through.

3. **Correcting a concentration's capitals puts one lookalike in the other's family.**
   - Input: write the concentration "Parfum" as "PARFUM". Upload B "Ajmal Oud Parfum 12ml". Upload A and B,
     in that order, both with that description. Rename A's family "Oud Oil", and B's "Oud Spray". Upload
     the same lines with the example vocabulary.
   - Right: neither moves. No line has changed, README.md says that case doesn't matter in a phrase, and
     NOTES.md says that a code that was set apart keeps its family, and that it's the newer that's set apart.
   - Got: A, the oil, is in "Oud Spray". B is in a new family, "Oud", and "Oud Oil" is gone. Uploading the
     first vocabulary again doesn't put them back.

4. **A number that ends a name is counted as tolas, even across a spaced dash or a bracket.**
   - Input: "Ajmal Oud Grade 1 - 1/4 tola" and "Ajmal Oud Grade 2 - 1/4 tola".
   - Right: 3 ml each, of two fragrances. By rule 8, the first has to read as "Ajmal Oud Grade 1 - quarter
     tola" does, which is 3 ml of "Oud Grade 1".
   - Got: one family, "Oud Grade", with the sizes 15 ml and 27 ml. Likewise "Ajmal Oud 2 [1/2 tola]" is
     30 ml of "Oud", and "Ajmal Mukhallat 2000 - tola" is 24,000 ml, where README.md has it unclear.

5. **Different gift sets are duplicates if a piece is counted in "pcs".**
   - Input: "Ajmal Wisal Set EDP 50ml 2pcs + CPO 10ml" and "Ajmal Wisal Set: EDP 50ml + 2 pcs CPO 10ml".
   - Right: two variants, or else unclear. One has two sprays and an oil, the other a spray and two oils.
   - Got: one variant with both codes, holding one spray and one oil, with a `stated_count` of 2.

6. **An Arabic comma in an amount gives a size up to a hundred times too large.**
   - Input: "Ajmal Musk ٠،٢٥ تولة" and "Ajmal Musk Oil 2،5ml", whose commas are U+060C.
   - Right: 3 ml and 2.5 ml of "Musk", as with a plain comma. NOTES.md says that Arabic commas count as
     plain ones.
   - Got: 300 ml of "Musk ٠", and 5 ml of "Musk 2".

7. **A name loses a word that's an alias of the line's concentration.**
   - Input: "Ajmal Attar Rose CPO 3ml", "Ajmal Attar Rose EDP 3ml" and "Ajmal Rose CPO 3ml".
   - Right: the first two are "Attar Rose". NOTES.md says that of two concentrations, the first is part of
     the name.
   - Got: the first is "Rose", and a duplicate of the third. "Chloé Le Parfum Extrait Spray 50ml" is "Le".

8. **A gift set can get a family that's named as bottles are.**
   - Input: upload A and B, both "Ajmal Oud 12ml". Upload them again, both "Ajmal Oud Set 12ml + pouch".
   - Right: both families' names end in "Gift Set", as NOTES.md says of gift sets.
   - Got: A is in "Oud Gift Set", and B is still in the family that it had as a bottle, "Oud".

### For the owner to decide

README.md or NOTES.md gives or allows each of these. I saw each, and each could hurt a user. None of the
misread lines is listed as unclear.

- **Grades pass as duplicates.** "Oud C+ 1 tola" shares a variant with "Oud C 1 tola". So does "Oud A-"
  with "Oud A", and `Oud ***` with `Oud *****`.
- **Wrong sizes.** "Musk 5½ tola" is 6 ml of "Musk 5", and "Musk 1 tola and a half" is 12 ml. "Musk No 5
  tola" is 60 ml, "EDP No 5 x 100ml" is a pack of five, and "EDT 100 + EDP 10ml" is one bottle of 10 ml.
- **A set loses its spray.** "Wisal Set: EDP 12ml with 1 tola" and "Sauvage Set EDT 100ml with Attar" each
  hold one piece, an oil.
- **A piece links to the other gender's bottle,** with README.md's lists. In "D&G Duo Set: Light Blue (M)
  EDT 100ml + 10ml + Light Blue (W) EDT 100ml", the 10 ml links to the women's. In "D&G Duo Set: Light Blue
  Pour Homme EDT 100ml + Light Blue EDT 100ml", both link to the men's.
- **Other wrong links.** The last piece of "Eid Set: Wisal EDP 50ml + Musk 1/2 tola + 1/4 tola" links to
  Wisal. The 10 ml of "Sauvage Gift Set Tester EDT 100ml + 10ml" links to a retail bottle.
- **A stocked piece is `not_stocked`.** The EDT is named "Deo" in "Sauvage Set: Deo Spray 150ml + EDT
  100ml", and "of 2" in "Sauvage Set of 2 EDT 100ml + Deo 75ml". A piece of "3 x 20ml" doesn't link to that
  pack, nor a piece of "Sauvage" to a "Savage" that was joined into its family.
- **A returning code can land on the wrong side of a split.** Of two duplicate Wisal oils, withdraw one,
  and split the other off as "Wisal Oil". The first returns among the sprays, and a set's link to that oil
  becomes `ambiguous`.
- **The order of lines decides which lookalike keeps a family.** If "Oud 12ml" returns below a new code
  with the same words, the new code takes its renamed family, and the older one is set apart.
- **A menu can still show "2.915 ml",** beside "2.9 ml". That's the open question in NOTES.md.

## 2027-01-08, a second review, at 69c6850

I looked where the review above didn't, and don't repeat its findings. I sent the built server about 300
more handwritten lines, and tried:

- **Data from five earlier releases.** Lines, ids, pins and the catalog all carried over.
- **Data files cut short, zeroed, altered or removed.** After a clean stop, the server refused to start or
  lost nothing. After a kill, a journal with its end missing can start at an earlier revision, and the log
  says that bytes were dropped. A linked folder works, a second server is refused, and a folder that's
  replaced in use gives 503.
- **9,000 random uploads, splits, joins, commits and kills,** checking the pins, the catalog and paging
  after each. They showed nothing but houses that change on a repeated upload, as in bug 3.
- **Large work:** a join of 20,000 families, 200,000 listed fragrances, 500,000 empty families, and 20,000
  lines full of joiners. No request took over 7 seconds.

### Bugs, worst first

Each starts on a fresh service, with the example vocabulary unless it says otherwise. No line is listed as
unclear, and each result can be committed.

1. **A men's set with a unisex extra becomes a women's set, and links to the women's bottle.**
   - Input: with README.md's genders and fragrances, upload W "D&G Light Blue (W) EDT 100ml", M "D&G Light
     Blue (M) EDT 100ml" and "D&G Light Blue Pour Homme Set: Gel 50ml + EDT 100ml + Unisex Pouch".
   - Right: the EDT links to M, or else the gender is unclear. Rule 11 forbids a link or a family across
     genders. The rule that each of several marks goes just to its piece conflicts with it here, but rule
     11 must always hold.
   - Got: the EDT links to W, and the set is in "Light Blue Gift Set", with `genders` ["Women"]. Without
     the gel, the EDT is the men's, but the set still shares that family with "D&G Light Blue (W) Set: EDT
     100ml + Pouch".

2. **A size that's repeated in ounces adds a bottle to a set, so different sets are duplicates.**
   - Input: "Dior Sauvage Set EDT 2 x 100ml/3.4oz" and "Dior Sauvage Set EDT 100ml, Spray, 3.4oz".
   - Right: two bottles and one, or else unclear. NOTES.md says that the same size in another unit is no
     new piece, unless a name follows it.
   - Got: three bottles and two. They share variants with "Dior Sauvage Set EDT 2 x 100ml + 100ml" and
     "Dior Sauvage Set EDT 100ml + 100ml". Likewise "+ 2 x 10ml/0.34oz" adds a piece of 10.055 ml.

3. **Undoing a mistaken join can leave a family under the wrong house.**
   - Input: upload A "Dior Sauvage EDT 100ml" and B "Chanel Allure EDT 50ml". Join B's family into A's,
     split A off, rename what's left "Allure", and commit.
   - Right: Chanel "Allure", since its only line is Chanel's. It is, if B is the one that's split off.
   - Got: the catalog has Dior "Allure", and a rename can't set a house. Uploading the same list corrects
     the draft, and raises the revision while reporting no code.

4. **A fraction in raised and lowered digits is read as one whole tola.**
   - Input: "Ajmal Musk ¹⁄₄ tola", "Ajmal Musk ¹/₂ tola" and "Ajmal Musk 1 tola".
   - Right: 3, 6 and 12 ml, as with "¼" and "½", or else the first two are unclear.
   - Got: one variant of 12 ml, with all three codes.

5. **Oils of different ages are duplicates.**
   - Input: "Ajmal Oud 1-2 years 1 tola" and "Ajmal Oud 12 years 1 tola".
   - Right: two fragrances. Spacing doesn't count in a name, but 1-2 isn't a way to write 12.
   - Got: one variant of "Oud 1 2 years", with both codes. So it is with "3-5 yrs" and "35 yrs".

6. **A set of a house's own-name fragrance is named for its lotion.**
   - Input: A "Chloé EDP 50ml" and "Chloé Gift Set: Lotion 100ml + EDP 50ml".
   - Right: "Chloé Gift Set", whose EDP links to A, as with the pieces the other way round, and as the EDT
     of "Dior Sauvage Set: Shower Gel 50ml + EDT 100ml" is Sauvage.
   - Got: "Lotion Gift Set", whose EDP is "Lotion" and `not_stocked`. Writing "Chloé by Chloé" doesn't help,
     and nor does listing the fragrance.

7. **A set's first piece can't differ in kind from its heading.**
   - Input: A "Ajmal Wisal EDP 50ml" and "Ajmal Wisal Oil Set: EDP 50ml + CPO 10ml".
   - Right: the EDP is a spray and links to A, as it does when it's written second. NOTES.md says that a
     piece takes the heading's form and concentration "unless it gives others".
   - Got: the EDP is an oil and `not_stocked`, and the two orders are two variants. In "Dior Sauvage EDT
     Set: EDP 10ml + EDT 100ml", both pieces are named "Sauvage EDT", and neither links to its bottle.

8. **A whole number of tolas is lost before "و" and a fraction.**
   - Input: "Ajmal Musk 1 و 1/2 تولة", and the same with "2 و ربع" for the amount.
   - Right: 18 ml and 27 ml of "Musk". NOTES.md says that a whole number from 1 to 10 is an amount, with
     "and" or "و" between it and a fraction.
   - Got: 6 ml and 3 ml, with the whole number and the "و" in the name.

### For the owner to decide

README.md or NOTES.md gives or allows each of these. I saw each, and none of the lines is listed as unclear.

- **Splitting off a `held` code leaves its fragrance with two families.** Reword a pinned Dior code as
  "Chanel Allure EDT 50ml", and split it off. The next Allure line gets a second Chanel "Allure", and if
  it's the same bottle, a set's link to it is `ambiguous`.
- **A pinned code that's reused can change its family's house.** If it's alone in Dior "Sauvage" and becomes
  a Chanel, the family is Chanel "Sauvage", and new Dior Sauvage lines go into it.
- **A join can't be undone for a withdrawn code.** Join Dune into Sauvage, withdraw "Dune EDT 100ml", and
  split the other Dune off. When the code returns, it's a duplicate of "Sauvage EDT 100ml".
- **Adding README.md's lists loses renames,** where a line's name changes by it, as for "Wisal for Men",
  "Amber (W)" and "Dehn Al Oud". Each gets a new family, and is only reported as `changed`.
- **Adding a `nominal` size can swap lookalikes' families,** as in the first review's bug 3. I saw it with
  two lines of "Oud 3.3oz".
- **Wrong sizes.** "No.5.100ml" is 5.1 ml of "No", "Musk|.5 tola" is 60 ml, and "Oil 2,915 ml" is 2915 ml.
  1500 ml with the Arabic thousands sign (U+066C) is 500 ml. `Oud 5* 1 tola` is a pack of five, and
  `100ml *20% off*` a pack of twenty.
- **Wrong pieces.** "10ml/0.3oz" in a set is two bottles, since they're over a tenth apart. "Oud 1 tola (10+
  years)" is a gift set. Both pieces of "Sauvage Set: 1 x EDT 100ml + 1 x EDT 10ml" are named "1 x", and
  both of "Sauvage Set: Shower Gel: 50ml + EDT: 100ml" are "Sauvage Shower Gel". None of the four links.
