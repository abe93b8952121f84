# Stand Exactly Here

This web page hides a message in a garden of hanging paper scraps. From almost anywhere they look like
confetti. From the right spots they line up, first into your clues and at last into your message.

With Stet and Node 22.15 or later installed, serve the page from this folder:

    stet run --watch

Then walk [this garden, from Jo to Sam][example]. Choose *Step into the garden*, and then *Lead me
there* three times. You'll find a house, then "Nearly there", and then "Will you marry me?". To make
your own, open <http://127.0.0.1:8080/>, type a message and choose *Get the link*.

[example]: http://127.0.0.1:8080/#AlNhbf5Kb_5PdXIgZmlyc3QgZmxhdP5OZWFybHkgdGhlcmX-_wEATQMoKHjIyCjIbihuyMj9_v7_V2lsbCB5b3UgbWFycnkgbWU_gE-w3Q

The page has no server, since the whole garden is in its link. It's proved that a link reads back as
what went into it, that the message keeps every character, and that each picture lines up from a
walkable spot with no other scraps in the way. The painting and all handling of input are only tested.
Stet's pages are experimental, and this one has only been tried in Chromium.

## Sending a garden

Type a message of up to 80 characters on up to six lines. *To* and *From* each take one line of up to
24 characters, and head the welcome, less any spaces at their ends. Add up to five clues, and drag
them into order. A clue has a drawing, one line of up to 40 characters, or both. A drawing is
ready-made or your own, and holds 300 points once its lines are thinned.

A box with nothing to see in it counts as empty. Too much text is never cut, but it can't be sent, and
nor can an empty message or clue. The preview shows "…" for a message or words that can't be sent.

*Replant* lays out another garden, *Try the walk* lets you walk it, and *Get the link* gives the link
to send. For that to work on another device, run `stet release`, put site/dist on any static host, and
get the link from there. A link isn't encrypted, so anyone who has it can walk the garden or decode it.

*Undo* and *Redo* cover the clues and their words, but not the message, the names or *Replant*. A run
of typing is one step, until its box is left or anything else is done to the clues. The keys are
Ctrl+Z and Ctrl+Shift+Z, with Command on a Mac. Inside a box they undo typing as the browser does, so
a stroke takes the cursor out of its box, even if it's drawn with a finger.

The page starts with a sample. Any edit makes that your draft, even *Replant* or one that's undone,
but trying or sending it doesn't. The browser keeps one draft for all its tabs, and an edit in one tab
clears the others' Undo and takes them back to clue 1. *Forget this garden* brings back the sample in
every tab. Links that you've copied still work, and the browser's history may still hold one.

## Walking a garden

Tap the lawn to walk and drag to look around, or use the arrow keys, WASD or the wheel. Follow the
fireflies to the footprints, and stop within about a meter, to be eased onto the spot and turned to
its picture. *Lead me there* does the walking for you. Each clue has an arrow to the next spot, which
reads like a road sign: up is ahead.

A picture blows about as you near its spot, unless it's the next one. Even then, a clue's words only
join up once it's found, and then the guide and the tray give them too. They hang between the drawing
and the arrow, on the first stroke's paper or else on rose. In the tray and the sender's row, a clue
with only words shows their first few letters on rose. Text that's too tall for the guide scrolls, and
says *Scroll for more*.

A clue rings three notes as it's found, and the message rings eight, unless *Chimes* is off. If a
device asks for less motion, the breeze, the lights and the preview's camera hold still.

A tab remembers the latest walk in which something was found. If you come back to that garden, *Carry
on* or dismissing the welcome stands you at your last find, and *Start again* forgets your finds. Any
other garden starts at the gate, and so do a new tab, *Try the walk* and a browser that can't save.

Once the message is found, the tray has *Edit this garden*, or *Back to editing* if it's already your
draft. A link never changes, so send a new one after editing.

To hand over your own phone, open the link in a new tab. In the tab where you tried the walk, *Carry
on* still has your finds. The page's bare address shows your whole draft, and both the browser's Back
and a damaged link's page can lead there.

## What is proved, and what is only tested

Each picture is laid out on a flat *sheet* with a ragged edge, where each line of text has its own
*room*. The sheet is torn up, the blank pieces are thrown away, and the rest are hung as scraps.

The proofs are about where scraps hang at rest, and don't rule out a crash or a hang. Painting is only
tested, by reading pixels. So is all handling of input, and carrying a garden from the boxes to its
link, and from a link to the walk or the draft, which includes emptying blank names and words.

**Every scrap belongs to exactly one picture.**
- Proved: a picture's scraps are the pieces kept from its sheet, each hung once. From its viewpoint,
  each corner is seen exactly where it was torn from. Tearing leaves no gap or overlap inside the edge.
- Checked on every call: each picture has at least one scrap.
- Only tested: no piece that has some of a clue's ink is thrown away.

**Each clue is the picture that was drawn.**
- Proved: the pictures come in the clues' order, and each has all of its clue's strokes, with as many
  dots in each. Rewording changes only the chosen clue, and redrawing changes no words. Neither moves
  a viewpoint or another picture's scraps, and nor do the names, though adding or removing a clue does.
- Only tested: the dots keep their places, a drawing that shrinks keeps its shape, each arrow points
  at the next viewpoint, and each of five clues is painted with its own strokes. Words follow their
  clue through moves, Undo and Redo.

**The message and each clue's words keep every character.**
- Proved: a picture's lines, joined up, are exactly its message or its own clue's words. Inside the
  sheet's edge, scraps cover each line's room, and a clue's room is below its whole drawing. Each line
  is sent to be painted once, as it was typed, less any spaces at its end.
- Only tested: the lines stay inside that edge, clear of the arrow and on the right paper. Every line
  and keyboard character is painted, no two such characters look alike, and ink that's too big is
  squeezed into its room. The longest words are painted letter by letter at 320 by 568, in type of at
  least 16 pixels. The guide keeps the line breaks. There and on the scraps, each typed line runs the
  way of its first letter, even if it wraps.

**Viewpoints are on walkable ground.**
- Proved: each viewpoint, and the gate, is inside the hedge and clear of the pond, beds, trees and
  lamps. A walk starts on walkable ground, and no way of moving leaves it.
- Only tested: a layout is always found, each viewpoint can be reached on foot, and held keys are let
  go when the window loses the focus.

**Nothing blocks a picture.**
- Proved: no part of another picture's scraps, or of the space kept for a tree or a lamp, is in front
  of a picture or among its scraps. At any zoom, on a canvas of 1 to 100,000 pixels each way, the
  camera is set so that a whole sheet fits.
- Only tested: each scrap is then drawn on the canvas, and other scraps behind it dim once it's found.
  Foliage, flowers and the hedge stay out of its view, and no scenery is painted over a full-size
  message, even where it comes closest in 150 gardens. In windows from 320 by 320 to 1280 by 1024, a
  panel may overlap blank paper but covers no ink, and no control takes the place of *Lead me there*.
- Not checked: scraps sway, and a trunk or a lamp may be painted a little past its space. A lamp's
  glow and the fireflies may cross a picture.

**The message and a clue's words stay hidden until they're found.**
- Proved: walking finds the pictures one at a time, in order, and each only on its own spot. What the
  guide says doesn't depend on the text of any that's still to be found. Until the message is found,
  the rule for the tray offers no way to edit, except on a trial of your own draft.
- Only tested: from its own spot, the message is painted in pieces until its turn, and a clue's words
  until it's found. They're in no other text or label. The tray follows its rule, and no other control
  leads to the sender's screen early. A walk is a trial only if it was just begun with *Try the walk*,
  and not in a new tab or after a pasted address, a reload, Back or Forward.

**A shared link rebuilds the same garden.**
- Proved: a link reads back as exactly the message, drawings, words, names and planting that went into
  it. The compiler checks that the garden is worked out from those alone. A link's *code*, after its
  `#`, holds only A to Z, a to z, 0 to 9, `-` and `_`. It's written to end in a letter or digit, but one
  that ends in `-` or `_` is read whole too.
- Proved: no run of other characters after a code stops it being read. It gives the same garden if
  the run has no `+`, `/`, `=` or line break, which are first tried as part of the code. A link that
  can be read with just plain punctuation taken off its end opens that same garden.
- Only tested: an ending is also ignored if it has those four or is percent-encoded, and an ending
  with no code is the bare address. A code opens with `+` and `/` in place of `-` and `_`. A link is
  refused as damaged if it has lost or changed any of what it holds, or breaks a limit. Two sent links
  and 24 other gardens keep every scrap in its place. A garden with no words or names keeps the code
  that it was sent with, letter for letter.

**Coming back counts only what was found in that very garden.**
- Proved: finds count only if the tab's saved *bookmark* is the SHA-256 hash of their number and this
  garden. A walk that's resumed with some finds has just those, and stands on the last one's spot.
- Only tested: different gardens have different bookmarks, the page saves one at each find and resumes
  from it, and the walker then faces the picture.

**A link gives you exactly its garden to edit, and never replaces your draft without your yes.**
- Proved: a draft that's made from a garden has exactly its message, names, clues, words and planting,
  with its first clue chosen. *Edit this garden* acts only after a yes, unless the page takes the draft
  to be the untouched sample. A draft's saved text reads back as the same garden, and as that sample
  only if it was saved as one.
- Only tested: the button puts the garden that's being walked in the boxes and saves it at once, and
  other tabs follow. Even the fullest garden then gives the same link, and no undo in any tab brings
  back the earlier draft. The page tells your draft from the sample, even after a reload, from another
  tab or in a browser that can't save. Opening or walking a link changes no draft, and nor do
  *Cancel*, Escape or Back.

**Once a garden is forgotten, only its link brings it back.**
- Proved: *Forget this garden* acts only after a yes.
- Only tested: the whole draft, any unreadable copy and that tab's walk of it are erased. No tab's Undo
  brings it back, and nor does a tab that was asleep. Another tab's walk, or one of an earlier draft,
  leaves its bookmark, which holds no message, name or clue but could confirm an exact guess at them.

**These three rules are only tested.**
- Outside the boxes, no undo changes the message or names, not even the browser's own Ctrl+Y. With a
  dialog open, the keys for Undo and Redo do nothing.
- The pad keeps its place and size through a stroke, *Clear the pad*, *Undo* and *Redo*, however far
  the page is scrolled, while the warning about a blank clue comes and goes.
- After the browser resets its graphics, the walk and the preview come back as they were, with nothing
  pressed. That's tested on an emulated GPU, before and after edits and finds, several times in a row
  and in a hidden tab.

## Limits

- After a link is edited, changed and forgotten, Back and *Carry on* can show its old message.
- A damaged draft gives way to the sample with no notice, and the next edit or *Edit this garden*
  saves over it.
- A browser that's killed can lose a minute of saves. In one that can't save, each tab has its own
  draft, which has to be forgotten there.
- On a phone, the notice that saving failed covers *Get the link* until it's dismissed.
- At 568 by 320, a slow second tap on *Replace it* can land on *Replant*.
- A long word, or words joined by no-break spaces, can break with no hyphen.
- The scraps are the same on every device, but their letters are in that device's fonts.
- The longest links are about 10,000 characters, or more with joined emoji such as 👩‍❤️‍👨. Some chat
  apps may cut them short.
- Larger type can hide buttons. At twice its size on a narrow phone, a warning covers part of the row
  that has *Forget this garden*.
- In forced colors, the papers can't be told apart.
- With only a keyboard, the only drawings are the ready-made ones.
- On a phone, the preview has usually scrolled out of sight by the time you reach a clue's words.

## Working on it

    stet prove
    stet test --scripts    # This needs Chromium, and takes about a quarter of an hour.

    # Run these by hand after a change to the painting. They take a few minutes.
    stet build && for script in slow/*; do SITE=site/tmp/site $script; done

In site/src, rules/ has the model and its claims, with no vars or views. Start at garden.stet,
sight.stet and link.stet. paint/ draws a garden, maker/ is the sender's screen, and walk/ is the
recipient's. Tests sit beside what they test, and share samples.tests, driving.tests and pixels.tests.
The scripts in test/ and slow/ drive Chromium where a page test can't.

The page uses Stet's look, icons, dialog, toasts, tooltips, shortcuts, sortable, undo and gestures. The
walk leaves out widgets/shortcuts, which runs a command for each press where walking needs held keys.
The row of clues leaves out widgets/tabs, since it has to be sortable.
