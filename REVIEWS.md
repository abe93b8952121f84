# Reviews

## 2027-01-08, at 09527ae

**No bug was found.** The page was driven in Chromium, with a mouse, keys and emulated touch.

### What was tried

- **Layouts.** All 65,536 plantings, with each number of clues from 0 to 5. Each was laid out, and
  *Lead me there* reached every spot in order, and then each one again. This ran on the rules alone.
- **Text on the scraps.** French, Cyrillic, Greek, mixed Arabic, Hebrew and Latin, markup, blank lines,
  and emoji spaced to wrap into many rows. No character was missing.
- **Text in a draft.** A leading byte order mark or line break, a NUL, a direction override, 3,000
  accents on one letter and a paste of 200,000 characters. Each came back exactly after a reload.
- **Editing from a link.** Twice over, with a forgetting in between; with storage full or blocked; with
  another tab frozen; from a subfolder with a query; and by a double tap in ten sizes of window. A
  readable draft was always asked about. A garden at every limit gave back its own code.
- **Input.** Keys under the welcome, a drag let go over the guide, two mouse buttons at once, Back
  during a question, and moving a clue and undoing that.
- **Swaying scraps,** which README.md doesn't check. In 1,500 full gardens, another picture's scrap hung
  no nearer than 17 cm to a view of the ink. One might sway across its very edge, but is dimmed.

### For the owner to decide

None of these breaks a stated rule. Each was seen, and could hurt someone. The worst is first.

1. **After forgetting, the message can be two presses away.** Walk the ticket's link A, choose *Edit
   this garden*, mend the typo, and choose *Forget this garden*. Press Back, and then *Carry on*: "Will
   you mary me?" is on the screen, with no walk. README.md allows both the history and an earlier
   draft's bookmark. But this is the ticket's own story, in which Sam mustn't come across it.
2. **A recipient on the sender's browser can skip to the message.** Get the link, keep the draft, and
   open the link in a new tab. The tray has *Back to editing* at the gate, and that shows the message.
   This would happen when a sender hands over their own phone.
3. **Ctrl+Z after drawing takes back typing, and leaves the stroke.** Type a message and a clue's words,
   draw a stroke, and press Ctrl+Z twice. The words go, the message goes back to the sample's, and
   that's saved. It's the browser's own undo, and Ctrl+Shift+Z brings both back.
4. **A damaged draft is replaced without a word.** With the saved code cut short, the page shows the
   sample and no notice. *Edit this garden* then saves over it, asks nothing and keeps no copy.
5. **A killed browser loses recent work.** A message typed a second or so before the kill was gone.
6. **A long word is broken with no hyphen.** In capitals, "ELIZABETH-ALEXANDRA" was hung as
   "ELIZABETH-ALEXAND" and "RA". The preview shows this, and a typed line break avoids it.
7. **A slow second tap on *Replace it* can replant the garden.** At 568 by 320, *Replant* appears under
   that button. Taps up to 300 ms apart did no harm, but 450 ms gave another planting, with no Undo.
