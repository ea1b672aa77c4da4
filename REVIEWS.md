# Reviews

## 2027-01-08, of d3b863a

I found one small bug, in the queue. Tucking, the outline and Backspace held up.

### The bug

**When the text mixes English with Hebrew, the queue shows lines out of order.**

- **Input:** press Clear tape, and paste the three lines `תה חם`, `2 eggs, 3 teas` and `Check, please.`
- **Right answer:** the queue shows `2 eggs, 3 teas` and `Check, please.`, as the text field does. SPEC.md has every character once and in order, or in a visible queue, and README.md says that the tickets and then the queue read as the text.
- **What it did:** the queue shows `eggs, 3 teas 2` and `.Check, please`.

It happens the other way round too. Paste the two lines `קפה Pizza` and `אני רוצה Cola בבקשה`, and draw one strip from (300, 200) to (100, 200), so that the queue starts at `Pizza`. Read from the right, its second line has the last word first, then `Cola`, and then the first two. The stored text is right in both cases, and so is the order of the queue's characters in the document. Only what's seen is wrong.

### For the owner to decide

I saw each of these, and an owner could fairly accept them. The first is the likeliest to hurt.

1. **An order for 6 can still read as 9.** Draw `פיצה x6` from right to left. The Hebrew is upright, and `x6` stands on its head beside it as `9x`. `600g` and `B6` go the same way. This follows from the settled limit on English words in a Hebrew line, but a quantity doesn't look upside down as a word does.
2. **Scrolling the queue by keys moves the selected strip.** In Move, select a strip, click in a long queue and press Down five times. The queue has the focus but stays still, and the strip goes down 50 units. With nothing selected, the queue scrolls.
3. **A new shape flattens tape that's well off the sheet.** Drag the opening strip up until it stops, choose Tall and then Wide, and bring it back down. Its two top arches are now flat, by up to 30 units. Undo mends it, until a reload.
4. **A no-break space breaks.** `10 000 €`, written with no-break spaces, is three words, and a fold parted the `€` from its number.
5. **Bold letters pasted from a social site overprint.** `𝗪𝗢𝗪` is hard to read. README.md warns that borrowed letters may crowd.
6. **On a phone, a strip's number hides print.** On the opening poster at 390 pixels wide, it covers most of tag 01. It's in no download.
7. **A large phone on its side gets a tiny sheet.** At 932 by 430 pixels, the Wide sheet is 242 by 182. At 844 by 390, it's 442 by 332.
8. **A crowded sheet is slow.** With 30 strokes of 5,000 units, each move of a drag took about 1.5 s. Fit words froze the page for 9 s, and for 15 s with all but one strip tucked.

### What I tried

All of it was on the output of `stet build`, in headless Chromium on Linux. That had no Chinese, Japanese or Indic font, so I didn't see those letters drawn.

- **106 random posters, with some 980 changes** by drawing, dragging, bending, cutting, tucking, reordering and reshaping. After each change and in mid-drag, the ink was on face-up paper and clear of the outline, pixel by pixel, and the tape and then the queue held the whole text. Undo gave back each poster and its picture, and Redo and a reload gave back the last.
- **3,000 random steps on a phone's screen,** with two fingers, and with keys and buttons in mid-drag and mid-Replay. Nothing panicked, and no letter was lost.
- **Two more proved rules, against models of my own:** 241 presses on woven strips, and Fit words on five patterns.
- **Odd text:** emoji, accents, markup, control characters, Hebrew, Arabic and a Japanese input method. A paste of 99,000 words took 2 s.
- **Saved work:** a second tab clearing the tape in mid-drag, full storage, and getting back words that a sample replaced.

## 2027-01-08, second review, of 0fe0431

I looked where the review above didn't, and found two more bugs. Its bug in the queue is still open.

### The bugs

**1. Ctrl+Z in the text field garbles the words, once something else has replaced them.**

- **Input:** on the opening poster, select all the words and paste `3 pies` over them. Press Poem, click in the text field, and press Ctrl+Z.
- **Right answer:** `3 pies` comes back, or at worst nothing changes. An undo should never give a text that the maker never had.
- **What it did:** it put the whole lunch order on the end of the poem, with no break, so the tape prints `warm.Two eggs,`. That text is saved. Pressing Ctrl+Z again in the field doesn't bring back `3 pies`.

The Undo button and another tab set it off too:

| Start with the words `2 teas`, and then | After Ctrl+Z in the field |
|-|-|
| Select all, press Backspace, and press the Undo button. | `2 teas2 teas` |
| Paste `3 pies` over them, and in a second tab paste `4 soups` over that. Go back to the first tab. | `4 soups2 teas` |

The Undo button takes the damage back, until a reload. But a long text gains its extra lines at the end, where they're easy to miss.

**2. In a Hebrew line, `≤` is printed so that it means the opposite.**

- **Input:** press Clear tape, paste `מחיר ≤ 50` ("price at most 50"), and draw from (1150, 100) to (50, 100).
- **Right answer:** the sign is mirrored, with its point toward the word, as it is in the text field.
- **What it did:** its point is toward the 50, on screen and in the PNG, so the ticket says "price at least 50".

### For the owner to decide

1. **A number on a line of its own stands on its head in a Hebrew list.** Draw the lines `תה חם` and `600` from right to left. The Hebrew and both tags are upright, and the number reads `009`. Upright tickets mends it, if that ticket is unbroken.
2. **A Vietnamese tone mark can land on the next letter.** With DejaVu Sans Mono, the acute of `tiếng` is printed over the `n`. Other fonts may do better.
3. **A saved poster that can't be read is replaced with no message.** I cut the stored text short by hand, and got the opening poster. The old text is kept in the browser's storage, but the page doesn't offer it.
4. **Each key press on the width slider is a step of Undo,** even when the key is held. Three sweeps from end to end use 198 of the 200 steps.
5. **A very long Hebrew paragraph is slow.** With no line break, 5,000 words took 3.5 s to paste. At 20,000, the paste and the next key took about a minute each. The same number of words in 200 paragraphs took 1 s.
6. **In a high-contrast theme, the color buttons are blank,** all but the chosen one.

### What I tried

All of it was on the output of `stet build`, in headless Chromium on Linux. Bug 1 involves the browser's own undo, so it may differ in others.

- **Downloads of 40 random posters,** with every shape, and with tucks. The PNG matched the SVG, and matched the screen but for a few pixels. The SVG was well formed, had the printed words, and was the same when saved in mid-Replay.
- **Upright tickets on those posters,** where 115 of 264 tickets turned. Each of those had been mostly upside down, and the switch never changed the words or the queue. No two letters of a word were crowded or out of order.
- **Keys:** Ctrl+Z from the buttons, switches and slider, and with Russian, Hebrew and Greek layouts. Delete and the arrows in an open menu, and the focus after a button disables itself.
- **Going Back to the page** after another tab had changed the poster, with and without the browser's page cache. Nothing was lost.
- **17 sizes of window,** from 342 by 170 to 2,560 by 1,300. Every control could be reached, and the aids lined up with the sheet.
- **150 random presses and drags** in Move, Bend and Cut, on tiny, closed and doubled-back strips. Nothing panicked, and no word was lost.
- **Odd and large text:** half an emoji, stacked accents, Arabic numbers, 40,000 lines and a word of 300,000 letters.
