# Reviews

## 2027-01-08, of 09f9c3e

I drove the built page in Chromium by mouse, touch and an input method, in windows from 320 to 1280
pixels wide. I tried links with odd text, Back and Forward, Undo among twins, a paste of a megabyte,
reduced motion, letting go outside the picture, and hard kneading, after which the words could still be
read. Without a browser, 600 random runs of 250 steps overlapped kneading, plucks, edits, resizes and
interruptions on mixed materials. None panicked or lost a kneaded shape that it should have kept, and
all came to rest in order. I saw no proved rule fail.

### Bugs

Both are small, and need unusual text.

1. **An invisible character changes which words get a material.** Text that's pasted from a hyphenated
   web page has soft hyphens (`%C2%AD` in a link).
   - Input: open `#caramel/de%C2%ADlight%2C%20laun%C2%ADdry`. The box and the plate read "delight, laundry".
   - Right answer: all pudding, as "delight" is when it's typed. Neither word is in README.md's table,
     and a word doesn't count inside a longer one, as the ticket's "cookies" shows.
   - Seen: "light" floats off as cloud, "dry" is sand, the desert rises, and the caption is "“dry” has
     gone dry, stiff and crumbly." A zero-width space does the same, as in `un%E2%80%8Bdough`.
   - It also goes the other way. Open `#caramel/des%C2%ADsert` and pluck the first s. The plate reads
     "desert", which SPEC.md says turns dry, but it stays pudding. So do `cook%C2%ADie`, `dough%E2%80%8D`
     and `ice%EF%B8%8F`.

2. **On a stand, putting a letter straight back changes the text if its neighbors can join.**
   - Input: at 1280 by 800, open "one two three 🇫x🇷 four five six seven", where the x is between the
     halves of a flag. Pull the x up 200 units, bring it back to where it was pressed, and let go.
   - Right answer: the text is unchanged. README.md says that on a stand such a letter goes back to its
     old place.
   - Seen: "one two three 🇫🇷x four five six seven". The x has moved, and the two letters are one flag.

### For the owner to decide

README.md allows each of these, but a user could mind. The likeliest come first.

- **On a single plate, a letter that's put straight back can land elsewhere.** Take the a of "bread" by
  its top, lift it 200 units for a second, and let go at the very point of the press: it's "breda". That
  happened to 5 of 39 letters, giving "I love oyu" and "Hpapy birthday" too. It takes the nearest
  opening, whereas on a stand it takes its old place.
- **One press of Undo loses a whole greeting for good.** Type "Happy birthday Sam" over "dessert", and
  press Undo. There's no Redo, and the box's own Ctrl+Z and Ctrl+Shift+Z don't bring it back.
- **A smile becomes a frown in Hebrew or Arabic.** For `שלום :)` the box shows `(:` and the plate shows
  `):`, with no warning.
- **Dough keeps less than the ticket's tenth in places.** Five pulls of 100 raise the top of a d by 10,
  20, 27, 27 and 27 in all, and an o by 10, 19, 19, 19 and 19. A first pull of 100 upward on the lower tip
  of a c or an e leaves 5 or 6. The foot of an i that's pulled down stays where it was.
- **A correction in a full box costs the last character.** In "I luv you more than all the pudding in the
  whole wide world!", replacing "luv" by "love" with the caret at the end drops the "!". I sent that
  edit by script, as an autocorrection would.
- **A pasted tab looks like a space, but doesn't part words.** At 390 pixels, "Happy birthday dearest
  grandma" with tabs is "Happy birthday deare" / "st grandma". Its link has spaces, and serves four tiers.
- **Other right-to-left scripts read backward, with no warning,** such as the Dhivehi ހެލޯ.
- **A link silently drops what's past 4,000 bytes.** Of 60 letters with 40 accents each, a reload serves 50.

## 2027-01-08, of 15edec3

I looked where the review above didn't. In Chromium I tried copying and reopening 22 odd greetings,
links that are cut short or served from a subfolder, leaving and coming back, 260 Undos, Undo after a
move, dropping text into a full box, clicking or plucking in mid-composition, and 1,200 random keys and
insertions with the box's own undo. I also tried a resize under a held letter, taps and swipes on small
screens, high contrast and a slowed processor. Touch and those settings were emulated.

Without a browser, I pulled every bead of 11 words in 8 directions, to just short of popping out. After
all 4,488 pulls, the whole word came back to within 2 units. Sixty of any one shape came to rest, and so
did each material word, in either case, between each digit or mark. Nothing panicked, and I saw no proved
rule fail.

### Bugs

All three are small. The two above are still open, since the code hasn't changed.

1. **A resize under a held letter plucks it, though the pointer has hardly moved.**
   - Input: at 390 by 844, open "dessert" and rest a finger on the top of the d. Make the window 500
     high, move the finger 1 pixel, and lift it.
   - Right answer: still "dessert". Nobody pulled the d, and README.md says that the picture keeps still
     under the hand, in the rule that covers a resize.
   - Seen: the d pops out and is lost, leaving "essert". With a mouse, narrowing the window from 1280 to
     800 in the same way gives "esdsert".

2. **Undoing a move of one place to the right throws away the wrong letter.**
   - Input: open "form", pluck the o, and set it down after the r to make "from". Press Undo.
   - Right answer: the r stays on the plate. SPEC.md says that an edit disturbs only the letters that
     changed, and README.md that Undo prefers those that its step left alone. Keeping the r keeps as many
     letters as keeping the o.
   - Seen: the text is right, but the r, which was never touched, is flung off, and a new r drops in.
     Undoing "berad" flings the e of "bread", and "best firend" the i. After a move of one place to the
     left, or of two to the right, it's rightly the moved letter that goes.

3. **In high contrast, nothing shows which flavor is which, or which is chosen.**
   - Input: open `#plum/hi` with `forced-colors: active`, as Windows' contrast themes set it.
   - Right answer: the chosen radio button looks different from the other three.
   - Seen: four identical empty rings, in both the light theme and the dark.

### For the owner to decide

The likeliest come first.

- **On a phone, a tap that slips 2 pixels isn't a poke.** At 390 by 664, open "Happy birthday dearest
  grandma, have a big cookie today!" A still tap squashes the H by 27 units, and one that slips 2 pixels
  by under 2, so it seems to do nothing. A slip of 3 pixels kneads the k by 2 units, though a poke should
  leave no mark. A pull of 24 pixels is already a pluck there.
- **In a short window, a swipe to scroll can lose a letter.** At 800 by 360, the picture fills most of the
  screen, and a swipe on it never scrolls, even where it's empty. One that starts on the first a of "Happy
  birthday Sam" leaves "Hppy birthday Sam", with Undo all but off the screen.
- **With reduced motion, typing a long greeting stalls the page.** At 50 characters, each key brings two or
  three stalls of about 170 ms, or of about 800 ms with the processor slowed four times. Without
  reduced motion, no stall after a key reached 100 ms, even when slowed.
- **Undo after a second link gives back the words, but not their flavor.** With a greeting in plum, open
  `#matcha/friend` in the same tab and press Undo. The greeting is back in matcha, and "friend" is gone
  from Back and Forward too.
