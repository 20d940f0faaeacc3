# Reviews

## 2027-01-08, of 09f9c3e

I drove the built page in Chromium by mouse, touch and an input method, in windows from 320 to 1280
pixels wide. I tried links with odd text, Back and Forward, Undo among twins, a paste of a megabyte,
reduced motion, letting go outside the picture, and hard kneading, after which the words could still be
read. Without a browser, 600 random runs of 250 steps overlapped kneading, plucks, edits, resizes and
interruptions on mixed materials. None panicked or lost a kneaded shape that it should have kept, and
all came to rest in order. I saw no proved rule fail.

### Bugs

Both are small, and need unusual text.

1. **An invisible character changes which words get a material.** Text that's pasted from a hyphenated
   web page has soft hyphens (`%C2%AD` in a link).
   - Input: open `#caramel/de%C2%ADlight%2C%20laun%C2%ADdry`. The box and the plate read "delight, laundry".
   - Right answer: all pudding, as "delight" is when it's typed. Neither word is in README.md's table,
     and a word doesn't count inside a longer one, as the ticket's "cookies" shows.
   - Seen: "light" floats off as cloud, "dry" is sand, the desert rises, and the caption is "“dry” has
     gone dry, stiff and crumbly." A zero-width space does the same, as in `un%E2%80%8Bdough`.
   - It also goes the other way. Open `#caramel/des%C2%ADsert` and pluck the first s. The plate reads
     "desert", which SPEC.md says turns dry, but it stays pudding. So do `cook%C2%ADie`, `dough%E2%80%8D`
     and `ice%EF%B8%8F`.

2. **On a stand, putting a letter straight back changes the text if its neighbors can join.**
   - Input: at 1280 by 800, open "one two three 🇫x🇷 four five six seven", where the x is between the
     halves of a flag. Pull the x up 200 units, bring it back to where it was pressed, and let go.
   - Right answer: the text is unchanged. README.md says that on a stand such a letter goes back to its
     old place.
   - Seen: "one two three 🇫🇷x four five six seven". The x has moved, and the two letters are one flag.

### For the owner to decide

README.md allows each of these, but a user could mind. The likeliest come first.

- **On a single plate, a letter that's put straight back can land elsewhere.** Take the a of "bread" by
  its top, lift it 200 units for a second, and let go at the very point of the press: it's "breda". That
  happened to 5 of 39 letters, giving "I love oyu" and "Hpapy birthday" too. It takes the nearest
  opening, whereas on a stand it takes its old place.
- **One press of Undo loses a whole greeting for good.** Type "Happy birthday Sam" over "dessert", and
  press Undo. There's no Redo, and the box's own Ctrl+Z and Ctrl+Shift+Z don't bring it back.
- **A smile becomes a frown in Hebrew or Arabic.** For `שלום :)` the box shows `(:` and the plate shows
  `):`, with no warning.
- **Dough keeps less than the ticket's tenth in places.** Five pulls of 100 raise the top of a d by 10,
  20, 27, 27 and 27 in all, and an o by 10, 19, 19, 19 and 19. A first pull of 100 upward on the lower tip
  of a c or an e leaves 5 or 6. The foot of an i that's pulled down stays where it was.
- **A correction in a full box costs the last character.** In "I luv you more than all the pudding in the
  whole wide world!", replacing "luv" by "love" with the caret at the end drops the "!". I sent that
  edit by script, as an autocorrection would.
- **A pasted tab looks like a space, but doesn't part words.** At 390 pixels, "Happy birthday dearest
  grandma" with tabs is "Happy birthday deare" / "st grandma". Its link has spaces, and serves four tiers.
- **Other right-to-left scripts read backward, with no warning,** such as the Dhivehi ހެލޯ.
- **A link silently drops what's past 4,000 bytes.** Of 60 letters with 40 accents each, a reload serves 50.
