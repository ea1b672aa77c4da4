# Reviews

## 2027-01-08, of d3b863a

I found one small bug, in the queue. Tucking, the outline and Backspace held up.

### The bug

**When the text mixes English with Hebrew, the queue shows lines out of order.**

- **Input:** press Clear tape, and paste the three lines `תה חם`, `2 eggs, 3 teas` and `Check, please.`
- **Right answer:** the queue shows `2 eggs, 3 teas` and `Check, please.`, as the text field does. SPEC.md has every character once and in order, or in a visible queue, and README.md says that the tickets and then the queue read as the text.
- **What it did:** the queue shows `eggs, 3 teas 2` and `.Check, please`.

It happens the other way round too. Paste the two lines `קפה Pizza` and `אני רוצה Cola בבקשה`, and draw one strip from (300, 200) to (100, 200), so that the queue starts at `Pizza`. Read from the right, its second line has the last word first, then `Cola`, and then the first two. The stored text is right in both cases, and so is the order of the queue's characters in the document. Only what's seen is wrong.

### For the owner to decide

I saw each of these, and an owner could fairly accept them. The first is the likeliest to hurt.

1. **An order for 6 can still read as 9.** Draw `פיצה x6` from right to left. The Hebrew is upright, and `x6` stands on its head beside it as `9x`. `600g` and `B6` go the same way. This follows from the settled limit on English words in a Hebrew line, but a quantity doesn't look upside down as a word does.
2. **Scrolling the queue by keys moves the selected strip.** In Move, select a strip, click in a long queue and press Down five times. The queue has the focus but stays still, and the strip goes down 50 units. With nothing selected, the queue scrolls.
3. **A new shape flattens tape that's well off the sheet.** Drag the opening strip up until it stops, choose Tall and then Wide, and bring it back down. Its two top arches are now flat, by up to 30 units. Undo mends it, until a reload.
4. **A no-break space breaks.** `10 000 €`, written with no-break spaces, is three words, and a fold parted the `€` from its number.
5. **Bold letters pasted from a social site overprint.** `𝗪𝗢𝗪` is hard to read. README.md warns that borrowed letters may crowd.
6. **On a phone, a strip's number hides print.** On the opening poster at 390 pixels wide, it covers most of tag 01. It's in no download.
7. **A large phone on its side gets a tiny sheet.** At 932 by 430 pixels, the Wide sheet is 242 by 182. At 844 by 390, it's 442 by 332.
8. **A crowded sheet is slow.** With 30 strokes of 5,000 units, each move of a drag took about 1.5 s. Fit words froze the page for 9 s, and for 15 s with all but one strip tucked.

### What I tried

All of it was on the output of `stet build`, in headless Chromium on Linux. That had no Chinese, Japanese or Indic font, so I didn't see those letters drawn.

- **106 random posters, with some 980 changes** by drawing, dragging, bending, cutting, tucking, reordering and reshaping. After each change and in mid-drag, the ink was on face-up paper and clear of the outline, pixel by pixel, and the tape and then the queue held the whole text. Undo gave back each poster and its picture, and Redo and a reload gave back the last.
- **3,000 random steps on a phone's screen,** with two fingers, and with keys and buttons in mid-drag and mid-Replay. Nothing panicked, and no letter was lost.
- **Two more proved rules, against models of my own:** 241 presses on woven strips, and Fit words on five patterns.
- **Odd text:** emoji, accents, markup, control characters, Hebrew, Arabic and a Japanese input method. A paste of 99,000 words took 2 s.
- **Saved work:** a second tab clearing the tape in mid-drag, full storage, and getting back words that a sample replaced.
