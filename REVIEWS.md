# Reviews

## 2027-01-08, of c0bd0df

One small bug, in what's shown after a mistake. I found no wrong match, order or line of code.

### What I tried

All of it was on the built page, in Chromium.

- 940 signatures made from the library's types, by filling in, shuffling, packing and blanking. A
  separate search agreed on the exact and more general groups, on which recipes are listed, and on the
  modules' counts. Rearranged functions were found again, and 4,362 lines of code type-checked.
- Renaming the variables of 516 of those, to names such as `α`, `_1`, `map` and `int`, and reversing
  the arguments of 145 others. Neither changed what was found, and renaming kept the order.
- All 235 names, with and without the module and in capitals, and each one's link. 160 "why not"s.
- Odd and pasted text, broken addresses, ticks with names, Back, Forward, reloading, fast typing, and
  a phone's width.
- The limits. Signatures of 64 names and signs that multiply their replacements took at most 1.6
  seconds, and 400 KB of text was refused in under one. A single variable of 200,000 letters took 22
  seconds, which I don't count, since nobody has one.

### Bugs

1. **A mistake after a name without its module loses the earlier results.** (Minor.)
   - Input: search for `[Float] -> Float`, paste `Length` over it, and then type `.`.
   - Right answer: "Still showing the results for [Float] → Float", and its four functions, as there
     is after `List.length`. README.md says "A name doesn't change which signature was the last whole
     one, so a mistake after it shows the results for that signature."
   - What it did: "Still showing the results for Length", "The library has no type called Length" and
     "Nothing in the library fits this type." None of those had been showing. `length` replaces the
     earlier search too.
   - A test in name_page.tests expects this for `Sample ->`, so it may be the README's rule that's wrong.

### For the owner to decide

These follow README.md, but could make her think that the library lacks a function that it has.

1. **The limits on rearranging are silent.** `[(Int, Text, Float)] -> ([Text], [Int], [Float])` gets
   "Nothing in the library fits this type.", though List.unzip3 differs only in its triple's order.
   So does `[(Float, Text)] -> Chart`, though Plot.bars takes `[(Text, Float)]`. Neither gets a caution
   or a nearby search, as more than four values would. Should the page say what it doesn't rearrange?
2. **A blank result finds less than she may expect.** `Float -> _` lists Random.normal, which takes two
   Floats, but not Random.uniform, which takes them as a pair. `[Paper] -> _` has no recipes, though
   `[Paper] -> [_]` has 42. The page mentions neither rule.
3. **A name typed a key at a time is searched for as a type on the way.** At `Stats.mea`, below "No
   function has that name.", she reads "Still showing the results for Stats", "The library has no type
   called Stats" and "Nothing in the library fits this type." Those go only with the last letter of a
   right name. Should a dotted name that's refused show earlier results at all?

## 2027-01-08, of ccd9f0f

I found no new bug. The code is as the review above saw it, and its bug is still there.

### What I tried

All of it was on the built page, in Chromium, and mostly where the review above didn't look.

- 600 signatures made from the library's types, at widths of 320, 760 and 1,280 pixels, with narrower
  functions showing. A separate search agreed on the group, labels and place of all 13,303 results,
  on the order and the calls of 1,284 recipes, and on 196 nearby searches.
- For those signatures, both facets' counts after each of 1,707 ticks, and where 4,493 wires begin
  and end. I replayed 1,314 "Show the steps" row by row, against the replacements on their cards.
- "Why not" for each of the 235, against one signature that gives both clashes and cycles. Each opened
  the right function, and marked the parts that its sentence names.
- The library's table: its pages, sorting, search, module filter and columns.
- Copying a line of code twice, after an edit, and with the clipboard refused. The `/` key, focus
  after a dialog, typing in the middle of the field or by an input method, and undo.
- Back with a dialog open, and following a link, reloading or leaving straight after typing.
- Dark mode on a phone, and a long dialog in a short window. Opening the steps for the largest
  signatures that I tried, or showing all of 293 recipes, took under half a second.

### For the owner to decide

None of these breaks a rule in SPEC.md or README.md.

1. **Back loses her place in the library.** Go to the table's page 5, or search it for `average`,
   follow a type's link, and press Back. The table is at page 1, with its search emptied. Should it
   be as she left it?
2. **A cleared signature can't be got back.** Type `Matrix Float -> [Float]`, and press the field's ×.
   Ctrl+Z does nothing, and Back leaves the page. "Browse the library" shows the same table, and is a
   step that Back undoes. Should × be one too?
3. **The English can't tell some types apart.** `Text -> Maybe (Result Text Int)` and
   `Text -> Result Text (Maybe Int)` have different results, but both read "Takes a text. Returns
   maybe a whole number, or a text as an error." So the reading wouldn't show her that slip.
4. **The table's search looks for words, and not for types.** `[Float]->Float` gets "No results" there,
   though the field finds four functions. `Int -> Text` and `Text -> Int` get the same eight rows.
   Its placeholder is just "Search". Should it say what it searches?
5. **The steps stay open across Back.** From the first screen, choose "smooth a series", show the steps
   for List.take, and press the browser's Back. The dialog stays, and changes from "List.take fits,
   and is more general" to "List.take doesn't fit", which is about the earlier search. Should it close?
