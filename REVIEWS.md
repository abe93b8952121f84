# Reviews

## 2027-01-08, at 2debde4

**One bug was found.** This review looked where the one below didn't, in Chromium 156.

### The bug

**After the browser resets its graphics, the scraps are gone, and the message is never spelled out.**

- **Input.** In a Chromium whose canvas is drawn by the GPU, open the ticket's link A and choose *Step
  into the garden*. Have the GPU process restart, as it does after a graphics crash. Then use *Lead me
  there* three times.
- **The right answer.** A house, "Nearly there", and then "Will you mary me?", each in scraps. SPEC.md
  says "The last viewpoint spells out the message". The browser restores the canvas by itself, with
  `contextlost` and then `contextrestored`, and the page goes on painting on it.
- **What it did.** The sky, lawn and far hedge came back, but nearly all the scraps didn't, and nor did
  the nearer scenery or the fireflies. The clues and the message were "found" over an empty sky. The
  message was only in the guide, above "You're standing exactly here." There was no notice or error.
  Waiting 30 seconds and resizing didn't help. A reload and *Carry on* did, but nothing suggests that.
  The sender's preview goes the same way, until the next edit.
- **To see it with no GPU,** start Chromium with `--use-gl=angle --use-angle=swiftshader
  --enable-unsafe-swiftshader --ignore-gpu-blocklist --enable-gpu-rasterization`, and send DevTools'
  `Browser.crashGpuProcess`. It happened three times out of three. Without those flags the same command
  did no harm. No real GPU or phone was tried, so how often a recipient would meet it isn't known.

### What else was tried

- **Walking.** 7,484 strolls and uses of *Lead me there*, from random places in 250 gardens, at 30, 60,
  144 and 240 frames a second. Each ended within 14 seconds. This ran on the rules alone.
- **Keys.** Arrows during "Replace your draft?" don't move the walker. They still work once *Lead me
  there* has gone.
- **Typing.** Japanese, Korean and dead keys through an input method, in the message, a name and a
  clue's words. Keycaps, flags and skin tones were painted. Memory stayed level over 400 keystrokes.
- **Drawing.** By touch at three times the pixel density, off the pad's edge, and 118 strokes that a
  second tab followed, all then undone.
- **Links.** Bad percent escapes, lower case and other endings either opened the right garden or were
  refused. *Copy the link* works over plain HTTP, as a paste showed.
- **Screens.** *Edit this garden* can be pressed in 300 sizes of window, from 320 by 260 to 1920 by 900.
  Also 3440 by 1300, larger type, forced colors and a whole walk with less motion.

### For the owner to decide

Each was seen, and none is in the list below. The worst is first.

1. **The pad jumps after a blank clue's first stroke.** Choose *Add a clue*, scroll to the bottom, and
   tap the same point twice. "Clue 4 is blank" goes and the pad drops, by 25 pixels at 390 by 700 and
   20 at 1280 by 800. The two dots end up about a tenth of the pad apart.
2. **Larger type can hide buttons.** With the browser's font size at 24, five clues and a window of 640
   by 320, the guide covers most of *Edit this garden* and *Chimes*. At 320 by 568, *Get the link* runs
   off the side, and has to be scrolled to.
3. **A pasted space that isn't a plain one can split a short word.** With no-break spaces, "Will you
   marry me, Samantha?" is hung as "Will you marry me, S" and "amantha?". Pasted line separators
   (U+2028) aren't places to break either. The preview shows this, but the box gives no hint of why.
4. **A link is called damaged if `”`, `…`, `。` or `*` sticks to its end,** though a plain `"` or `.` is
   ignored. README.md lists only the plain marks, but phones type curly quotes unasked.
5. **"Your changes couldn't be saved" covers *Get the link*** at 390 by 700, until it's dismissed. That's
   just when the link is the only way to keep the garden.
6. **In forced colors, the papers that aren't chosen are blank circles,** which can't be told apart.

## 2027-01-08, at 09527ae

**No bug was found.** The page was driven in Chromium, with a mouse, keys and emulated touch.

### What was tried

- **Layouts.** All 65,536 plantings, with each number of clues from 0 to 5. Each was laid out, and
  *Lead me there* reached every spot in order, and then each one again. This ran on the rules alone.
- **Text on the scraps.** French, Cyrillic, Greek, mixed Arabic, Hebrew and Latin, markup, blank lines,
  and emoji spaced to wrap into many rows. No character was missing.
- **Text in a draft.** A leading byte order mark or line break, a NUL, a direction override, 3,000
  accents on one letter and a paste of 200,000 characters. Each came back exactly after a reload.
- **Editing from a link.** Twice over, with a forgetting in between; with storage full or blocked; with
  another tab frozen; from a subfolder with a query; and by a double tap in ten sizes of window. A
  readable draft was always asked about. A garden at every limit gave back its own code.
- **Input.** Keys under the welcome, a drag let go over the guide, two mouse buttons at once, Back
  during a question, and moving a clue and undoing that.
- **Swaying scraps,** which README.md doesn't check. In 1,500 full gardens, another picture's scrap hung
  no nearer than 17 cm to a view of the ink. One might sway across its very edge, but is dimmed.

### For the owner to decide

None of these breaks a stated rule. Each was seen, and could hurt someone. The worst is first.

1. **After forgetting, the message can be two presses away.** Walk the ticket's link A, choose *Edit
   this garden*, mend the typo, and choose *Forget this garden*. Press Back, and then *Carry on*: "Will
   you mary me?" is on the screen, with no walk. README.md allows both the history and an earlier
   draft's bookmark. But this is the ticket's own story, in which Sam mustn't come across it.
2. **A recipient on the sender's browser can skip to the message.** Get the link, keep the draft, and
   open the link in a new tab. The tray has *Back to editing* at the gate, and that shows the message.
   This would happen when a sender hands over their own phone.
3. **Ctrl+Z after drawing takes back typing, and leaves the stroke.** Type a message and a clue's words,
   draw a stroke, and press Ctrl+Z twice. The words go, the message goes back to the sample's, and
   that's saved. It's the browser's own undo, and Ctrl+Shift+Z brings both back.
4. **A damaged draft is replaced without a word.** With the saved code cut short, the page shows the
   sample and no notice. *Edit this garden* then saves over it, asks nothing and keeps no copy.
5. **A killed browser loses recent work.** A message typed a second or so before the kill was gone.
6. **A long word is broken with no hyphen.** In capitals, "ELIZABETH-ALEXANDRA" was hung as
   "ELIZABETH-ALEXAND" and "RA". The preview shows this, and a typed line break avoids it.
7. **A slow second tap on *Replace it* can replant the garden.** At 568 by 320, *Replant* appears under
   that button. Taps up to 300 ms apart did no harm, but 450 ms gave another planting, with no Undo.
