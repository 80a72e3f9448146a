# Reviews

## 2027-01-08, at 99b1cd8

I read the code, and sent the built server about 250 handwritten lines, 120,000 random ones, and 9,000
pairs that differ only in their joiners, aliases or marks. I also tried the edges of rounding, edits to
the vocabulary between uploads, withdrawn codes that return, odd codes, strangers, repeated uploads,
six callers at once, and killing the server during uploads of 20,000 lines.

Nothing panicked, no code was lost or listed twice, and a killed upload left the list whole. I found no
fault in rounding. I didn't try damaged data files, or data from an earlier release.

### Bugs, worst first

Each starts on a fresh service, with the example vocabulary unless it says otherwise. No line in 4 to 7
is listed as unclear.

1. **Correcting a house's name loses its families' ids and renames, and new lines stop following a join.**
   - Input: call the house "Haramain", with the alias "Al Haramain". Upload A "Al Haramain Amber Oud EDP
     60ml", B "Al Haramain Madinah EDP 100ml" and C "Al Haramain Medina EDP 50ml". Rename A's family "Amber
     Oud Gold Edition", and join C's into B's. Upload the same lines with the example vocabulary, which
     has that name and alias the other way round. Then add D, with B's description.
   - Right: both families just show the new house, and D shares B's variant. NOTES.md says that a family
     keeps its id and name through imports, shows its house as the vocabulary now writes it, and takes new
     lines after a join. Its only exception is a house that was missing.
   - Got: A is in a new family, "Amber Oud", and its old id gets 404. D gets a second Al Haramain
     "Madinah", and a set's piece of that bottle is `ambiguous`.

2. **A pinned code that returns as another product becomes a duplicate, and isn't reported as `held`.**
   - Input: upload A "Dior Sauvage EDT 100ml" and B "Dior Savage EDP 60ml", and join them. Upload A alone.
     Then upload A, and B as "Chanel Allure EDT 100ml".
   - Right: `held` is ["B"], which README.md gives for codes "now read as another product, but left where
     a merchandiser put them". It is, if B wasn't withdrawn in between.
   - Got: `added` is ["B"] and `held` is []. The Chanel bottle shares A's variant of Dior "Sauvage",
     nothing is unclear, and the commit goes through.

3. **Correcting a concentration's capitals puts one lookalike in the other's family.**
   - Input: write the concentration "Parfum" as "PARFUM". Upload B "Ajmal Oud Parfum 12ml". Upload A and B,
     in that order, both with that description. Rename A's family "Oud Oil", and B's "Oud Spray". Upload
     the same lines with the example vocabulary.
   - Right: neither moves. No line has changed, README.md says that case doesn't matter in a phrase, and
     NOTES.md says that a code that was set apart keeps its family, and that it's the newer that's set apart.
   - Got: A, the oil, is in "Oud Spray". B is in a new family, "Oud", and "Oud Oil" is gone. Uploading the
     first vocabulary again doesn't put them back.

4. **A number that ends a name is counted as tolas, even across a spaced dash or a bracket.**
   - Input: "Ajmal Oud Grade 1 - 1/4 tola" and "Ajmal Oud Grade 2 - 1/4 tola".
   - Right: 3 ml each, of two fragrances. By rule 8, the first has to read as "Ajmal Oud Grade 1 - quarter
     tola" does, which is 3 ml of "Oud Grade 1".
   - Got: one family, "Oud Grade", with the sizes 15 ml and 27 ml. Likewise "Ajmal Oud 2 [1/2 tola]" is
     30 ml of "Oud", and "Ajmal Mukhallat 2000 - tola" is 24,000 ml, where README.md has it unclear.

5. **Different gift sets are duplicates if a piece is counted in "pcs".**
   - Input: "Ajmal Wisal Set EDP 50ml 2pcs + CPO 10ml" and "Ajmal Wisal Set: EDP 50ml + 2 pcs CPO 10ml".
   - Right: two variants, or else unclear. One has two sprays and an oil, the other a spray and two oils.
   - Got: one variant with both codes, holding one spray and one oil, with a `stated_count` of 2.

6. **An Arabic comma in an amount gives a size up to a hundred times too large.**
   - Input: "Ajmal Musk ٠،٢٥ تولة" and "Ajmal Musk Oil 2،5ml", whose commas are U+060C.
   - Right: 3 ml and 2.5 ml of "Musk", as with a plain comma. NOTES.md says that Arabic commas count as
     plain ones.
   - Got: 300 ml of "Musk ٠", and 5 ml of "Musk 2".

7. **A name loses a word that's an alias of the line's concentration.**
   - Input: "Ajmal Attar Rose CPO 3ml", "Ajmal Attar Rose EDP 3ml" and "Ajmal Rose CPO 3ml".
   - Right: the first two are "Attar Rose". NOTES.md says that of two concentrations, the first is part of
     the name.
   - Got: the first is "Rose", and a duplicate of the third. "Chloé Le Parfum Extrait Spray 50ml" is "Le".

8. **A gift set can get a family that's named as bottles are.**
   - Input: upload A and B, both "Ajmal Oud 12ml". Upload them again, both "Ajmal Oud Set 12ml + pouch".
   - Right: both families' names end in "Gift Set", as NOTES.md says of gift sets.
   - Got: A is in "Oud Gift Set", and B is still in the family that it had as a bottle, "Oud".

### For the owner to decide

README.md or NOTES.md gives or allows each of these. I saw each, and each could hurt a user. None of the
misread lines is listed as unclear.

- **Grades pass as duplicates.** "Oud C+ 1 tola" shares a variant with "Oud C 1 tola". So does "Oud A-"
  with "Oud A", and `Oud ***` with `Oud *****`.
- **Wrong sizes.** "Musk 5½ tola" is 6 ml of "Musk 5", and "Musk 1 tola and a half" is 12 ml. "Musk No 5
  tola" is 60 ml, "EDP No 5 x 100ml" is a pack of five, and "EDT 100 + EDP 10ml" is one bottle of 10 ml.
- **A set loses its spray.** "Wisal Set: EDP 12ml with 1 tola" and "Sauvage Set EDT 100ml with Attar" each
  hold one piece, an oil.
- **A piece links to the other gender's bottle,** with README.md's lists. In "D&G Duo Set: Light Blue (M)
  EDT 100ml + 10ml + Light Blue (W) EDT 100ml", the 10 ml links to the women's. In "D&G Duo Set: Light Blue
  Pour Homme EDT 100ml + Light Blue EDT 100ml", both link to the men's.
- **Other wrong links.** The last piece of "Eid Set: Wisal EDP 50ml + Musk 1/2 tola + 1/4 tola" links to
  Wisal. The 10 ml of "Sauvage Gift Set Tester EDT 100ml + 10ml" links to a retail bottle.
- **A stocked piece is `not_stocked`.** The EDT is named "Deo" in "Sauvage Set: Deo Spray 150ml + EDT
  100ml", and "of 2" in "Sauvage Set of 2 EDT 100ml + Deo 75ml". A piece of "3 x 20ml" doesn't link to that
  pack, nor a piece of "Sauvage" to a "Savage" that was joined into its family.
- **A returning code can land on the wrong side of a split.** Of two duplicate Wisal oils, withdraw one,
  and split the other off as "Wisal Oil". The first returns among the sprays, and a set's link to that oil
  becomes `ambiguous`.
- **The order of lines decides which lookalike keeps a family.** If "Oud 12ml" returns below a new code
  with the same words, the new code takes its renamed family, and the older one is set apart.
- **A menu can still show "2.915 ml",** beside "2.9 ml". That's the open question in NOTES.md.
