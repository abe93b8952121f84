# Stand Exactly Here

Hide a message in a garden of hanging paper scraps. From almost anywhere they look like confetti.
From the right spots they line up, first into your clues and at last into your message.

It's a web page that draws on a 2D canvas, and has no server. It's written in Stet, whose pages are
experimental, and it has only been tried in Chromium.

## Using it

**To send one,** type a message of up to 80 characters on up to six lines. Draw up to five clues, or
pick ready-made ones, and drag them into order. *Replant* lays out another garden. Then *Try the
walk*, or *Get the link*.

A clue may have a drawing, one line of up to 40 characters, or both. Its words hang between the
drawing and the arrow, on the paper of the first stroke, or on rose. *To* and *From* take up to 24
characters each, and head the welcome. A box with nothing to see in it counts as empty. Too much is
never cut, but can't be sent. *Undo* covers the clues and their words, and not the message or names.
Ctrl+Z is *Undo* and Ctrl+Shift+Z is *Redo*, with Command on a Mac. Inside a box, they're the
browser's own undo of typing.

Your draft is kept in your browser until you choose *Forget this garden*, which asks first, and then
brings back the sample in every tab. Links that you've copied still work, and the browser's own
history may still hold a link that you tried.

**To walk one,** open the link. Tap the lawn to walk and drag to look around, or use the arrow keys,
WASD or the wheel. Follow the fireflies to the footprints, and stand still. Each clue has an arrow to
the next spot, which reads like a road sign: up is ahead. *Lead me there* does the walking for you.
Once a clue is found, and not before, its words join up, and the guide and the tray give them too.

A tab remembers the latest walk in which something was found. If you come back to that garden, *Carry
on* stands you at your last find, as dismissing the welcome does, and *Start again* forgets your finds.
Any other garden starts at the gate. So do a new tab, *Try the walk*, and a browser that can't save.

**To change one from its link,** walk it to its message, and choose *Edit this garden* in the tray.
That garden becomes your draft, with its first clue chosen and nothing to undo. If you have a draft,
and not just the untouched sample, you're asked first. The link itself never changes, so send a new
one. If the garden is already your draft, the tray has *Back to editing* instead.

**To hand over your own phone,** open the link in a new tab. *Back to editing* only comes before the
message on a walk just begun with *Try the walk*, and not in a new tab or after a pasted address, a
reload, Back or Forward. The page's bare address and the browser's own Back may still show your draft.
In the tab where you tried the walk, *Carry on* still has your finds, which may include the message.

    stet run --watch       # serves the page
    stet test --scripts    # needs Node 22.15 or later, and Chromium
    stet prove
    stet release           # writes the site to site/dist

    # These take a few minutes, so run them by hand after a change to the painting.
    stet build && for script in slow/*; do SITE=site/tmp/site $script; done

## The rules that it keeps

Each picture is laid out on a flat *sheet* with a ragged edge, where each line of text is given its
own *room*. The sheet is torn up, the blank pieces are thrown away, and the rest are hung as scraps.

These gaps apply to every rule below:
- The proofs are about where the scraps hang at rest, and don't rule out a crash or a hang. What's
  painted on the canvas is only tested, by reading its pixels.
- All handling of input is only tested. So is carrying a garden from the boxes to its link, and from
  a link to the walk or the draft, which includes emptying names and words that have nothing to see.
- In a browser that has the garden as its draft, the sender's screen shows all of it. That's at the
  page's bare address, and a damaged link's page leads there too.

**Every scrap belongs to exactly one picture.**
- Proved: a picture's scraps are the pieces kept from its sheet, each hung once. From the picture's
  viewpoint, each corner is seen exactly where it was torn from. Tearing leaves no gap or overlap
  inside the sheet's edge.
- Checked on every call: each picture has at least one scrap.
- Only tested: no piece that has some of a clue's ink is thrown away as blank.

**Each clue is the picture that was drawn.**
- Proved: the pictures come in the clues' order, and each has all of its clue's strokes, with as many
  dots in each.
- Only tested: the dots keep their places, each arrow points at the next viewpoint, and each of five
  clues is painted with its own strokes.

**The message keeps every character that was typed.**
- Proved: the lines of the last picture, joined up, are exactly the message. Inside the sheet's edge,
  scraps cover each line's room with no gap or overlap. Each line is sent to be painted once, as it
  was typed, less any spaces at its end.
- Only tested: the lines do stay inside that edge, every line and every keyboard character is
  painted, ink that's too wide or tall is squeezed into its room, and a line that wraps keeps its
  direction. A message with nothing to see is refused, and one that's too long is refused and not
  cut. No two keyboard characters are painted alike. The guide keeps each line and its direction.

**A clue's words keep every character, and hang with that clue and no other.**
- Proved: the lines of a clue's picture, joined up, are exactly that clue's words. As with the message,
  scraps cover their room and each line is sent to be painted. That room is below the whole drawing.
- Proved: rewording changes only the chosen clue, and redrawing changes no words. Neither moves a
  viewpoint or another picture's scraps, and nor do the names. (Adding or removing a clue does.)
- Only tested: the words keep clear of the arrow, run the way of their first letter and are on the
  right paper. A drawing that shrinks keeps its shape. The longest words are painted letter by letter
  at 320 by 568, in type of at least 16 pixels. Words follow their clue through moves, Undo and Redo.

**Nobody is shown a clue's words before finding it.**
- Proved: what the guide says doesn't depend on the words of a clue that hasn't been found.
- Only tested: they're in no other text or label, and from the clue's own spot they're painted in
  pieces until it's found.

**Viewpoints are on walkable ground.**
- Proved: each is inside the hedge, and clear of the pond, beds, trees and lamps. So is the gate. A
  walk starts on walkable ground, and no way of moving leaves it.
- Only tested: a layout is always found, each viewpoint can be reached on foot, and held keys are let
  go when the window loses the focus.

**No other scraps block a picture.**
- Proved: no part of another picture's scraps is in front of a picture, or among its scraps. Nor is any
  of the space that's kept for a tree or a lamp.
- Only tested: other scraps, which can be seen behind a picture, dim when it's found. The shapes of
  foliage, flowers and the hedge stay out of its view. No kind of scenery is painted over a full-size
  message, even where it comes closest in 150 gardens.
- Not checked: scraps as they sway, and a trunk or a lamp that's painted only a little past its space.
  A lamp's glow and the fireflies may cross a picture.

**A found picture is there in scraps, even after the browser resets its graphics.**
- Only tested, on an emulated GPU: once the canvas is given back, the walk and the preview look as they
  would have with no reset, and nothing has to be pressed. That goes for a reset before or after an
  edit or a find, for several in a row, and for one in a hidden tab.

**A picture fits the screen.**
- Proved: at any zoom, on a canvas of 1 to 100,000 pixels each way, the camera is set so that a
  whole sheet fits.
- Only tested: from its viewpoint, each scrap is then drawn on the canvas. No panel covers its ink, in
  windows from 320 by 320 to 1280 by 1024, though one can overlap the blank edge of its paper. In
  those windows, no control takes the place of *Lead me there* when the message is found.

**The message stays hidden until its turn.**
- Proved: until it's found, what the guide says doesn't depend on it. Walking finds the pictures one
  at a time, in order, and each only on its own spot.
- Only tested: from its own spot, it's painted in pieces until the clues are found. *Edit this garden*
  isn't offered until it's found. Nor is any other way to the sender's screen, unless the walk was
  just begun with *Try the walk*.

**A shared link rebuilds the same garden.**
- Proved: a link reads back as exactly the message, drawings, words, names and planting that went into
  it. The compiler checks that the garden is worked out from those alone. A new link ends in a letter
  or digit, and an older one that ends in `-` or `_` is still read whole.
- Proved: a code holds only A to Z, a to z, 0 to 9, `-` and `_`, and no run of other characters after
  it stops it being read. It gives the same garden, if that run has no `+`, `/`, `=` or line break.
  A link that can be read with just plain punctuation taken off its end opens that same garden.
- Only tested: a link that has lost any of what it holds, or has a wrong letter that changes that, is
  refused. An ending is ignored with those four in it too, or if it's percent-encoded.
  Two old links and 24 other gardens still have every scrap in the same place, and one of those links
  is written again letter for letter. Words or names that break their limits are refused.

**Coming back counts only what was found in that very garden.**
- Proved: finds count only if the tab's saved *bookmark* is the SHA-256 hash of their number and this
  garden. A walk that's resumed with some finds has just those, and stands on the last one's spot.
- Only tested: different gardens have different bookmarks, the page saves one at each find and resumes
  from it, and the walker then faces the picture.

**Once a garden is forgotten, only its link brings it back.**
- Proved: *Forget this garden* acts only after a yes.
- Only tested: the draft with its words and names, any unreadable copy and that tab's walk of it are
  erased. No tab's Undo brings it back, and nor does a tab that was asleep. Another tab's walk, or one
  of an earlier draft, leaves its bookmark, which holds no message, name or clue but could confirm an
  exact guess at them.

**The garden that you get to edit is exactly the one in the link.**
- Proved: a draft that's made from a garden has exactly its message, names, clues, words and planting,
  and its first clue is chosen.
- Only tested: the button makes that draft from the garden that's being walked, and puts it in the
  boxes. *Get the link* then gives the same link, even for the fullest garden. It's saved at once, and
  other tabs follow. Neither *Undo* nor Ctrl+Z brings back the earlier draft, in any tab.

**A link never replaces your draft without your yes.**
- Proved: *Edit this garden* acts only after a yes, unless the page takes the draft to be the untouched
  sample.
- Only tested: the page tells your draft from that sample, even after a reload, from another tab or in
  a browser that can't save. Opening or walking a link changes no draft, and nor do *Cancel*, Escape
  or Back.

**Outside the boxes, no undo changes the message or names.**
- Only tested: there the keys do just what *Undo* and *Redo* do, and with a dialog open they do
  nothing. Nor does the browser's own Ctrl+Y reach the message.

**The pad holds still.**
- Only tested: it keeps its place and size through a stroke, *Clear the pad*, *Undo* and *Redo*, however
  far the page is scrolled, while the warning about a blank clue comes and goes.

## What the brief left open

- *Edit this garden* only appears once the message is found. The sender's screen shows the message and
  every clue's words, and the page can't tell who sent a link from who was sent it.
- Any edit makes the sample a draft, even *Replant* or one that's undone. *Try the walk* and *Get the
  link* don't, though a sample that they saved before links could be edited counts as a draft.
- Pictures are found in order. One whose turn hasn't come blows about when you near its spot, so
  that nobody stumbles on the message. The next clue's drawing gathers as you come near, but its words
  go on blowing about until it's found.
- Someone who stops within about a meter of the spot is eased onto it, and turned to the picture.
- The scraps are the same on every device, but the letters on them are in that device's fonts.
- On the scraps and in the guide, each line that's typed runs the way of its first letter, as it does
  in the box. What's too tall for the guide scrolls there, and it then says *Scroll for more*.
- A clue with only words is shown in the row and the tray by their first few letters, on rose paper.
- A stroke takes the cursor out of its box, even if it's drawn with a finger.
- A run of typing is one step of *Undo* until the box is left, or anything else is done to the clues.
- Words that can't be sent are "…" in the preview, as such a message is.
- The welcome leaves out spaces at either end of a name, though the link keeps them.
- A garden with no words or names has the link that it had before there were any. A link whose words
  or names are too long, or have a line break, is refused as damaged.
- A code that has been respelled with `+` and `/` for `-` and `_` has always opened. So either of those
  at the end is first tried as part of the code, and only then ignored.
- A `#` that's followed only by characters that no code holds counts as the bare address.
- A link isn't encrypted. Anyone who has it can walk the garden, or decode it.
- A clue holds 300 points, counted after its lines are thinned, so that links stay short.
- If a device asks for less motion, the breeze, the lights and the preview's camera hold still.

## Limits

- There's no keyboard pen. With only a keyboard, the clues are the ready-made ones.
- *Replant* can't be undone.
- Tabs share one draft. An edit in a second tab clears the first's Undo, and takes it back to clue 1.
  If the browser can't save, each tab has its own draft, which has to be forgotten there.
- A damaged draft gives way to the sample with no notice, and the next edit saves over it, as *Edit
  this garden* does. A browser that's killed can lose a minute of saves.
- After a link is edited, changed and forgotten, Back and *Carry on* can show its old message.
- At 568 by 320, a slow second tap on *Replace it* can land on *Replant*.
- A long word, or words joined by no-break spaces, can break with no hyphen.
- The longest links are about 10,000 characters, or more with joined emoji such as 👩‍❤️‍👨. Some chat
  apps may cut them short.
- Larger type can hide buttons. At twice its size on a narrow phone, a warning covers part of the row
  that has *Forget this garden*.
- On a phone, the notice that saving failed covers *Get the link* until it's dismissed.
- In forced colors, the papers can't be told apart.
- On a phone, the preview has usually scrolled out of sight by the time you reach a clue's words.

## The code

In site/src, rules/ has the model and its claims, with no vars or views. Start at garden.stet and
sight.stet. cover.stet has only proofs. paint/ draws a garden, maker/ is the sender's screen, and
walk/ is the recipient's. The scripts in test/ and slow/ reset Chromium's graphics.

It uses Stet's look, icons, dialog, toasts, tooltips, shortcuts, sortable, undo and gestures. The walk
leaves out widgets/shortcuts, which runs a command for each press where walking needs held keys. The
row of clues leaves out widgets/tabs, since it has to be sortable.
