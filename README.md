# Stand Exactly Here

Hide a message in a garden of hanging paper scraps. From almost anywhere they look like confetti.
From the right spots they line up, first into your clues and at last into your message.

It's a web page that draws on a 2D canvas, and has no server. It's written in Stet, whose pages are
experimental, and it has only been tried in Chromium.

## Using it

**To send one,** type a message of up to 80 characters on up to six lines. Draw up to five clues, or
pick ready-made ones, and drag them into order. *Replant* lays out another garden. Then *Try the
walk*, or *Get the link*. Your draft is kept in your browser.

**To walk one,** open the link. Tap the lawn to walk and drag to look around, or use the arrow keys,
WASD or the wheel. Follow the fireflies to the footprints, and stand still. Each clue has an arrow to
the next spot, which reads like a road sign: up is ahead. *Lead me there* does the walking for you.

    stet run --watch    # serves the page
    stet test           # needs Node 22.15 or later, and Chromium
    stet prove
    stet release        # writes the site to site/dist

## The rules that it keeps

The proofs are about the garden's model, in whole numbers and with the scraps at rest, and cover
calls that return. All painting and all handling of input is only tested.

**Every scrap belongs to exactly one picture.**
- Proved: each torn piece is hung once. From its own viewpoint, each of its corners is seen exactly
  where it was torn from.
- Only tested: the pieces cover all of a picture's ink, with no gap or overlap.

**The message keeps every character that was typed.**
- Proved: the lines of the last picture, joined up, are exactly the message.
- Only tested: those lines fit on the paper and are painted in order, and a message that's too long
  is refused and not cut.

**Viewpoints are on walkable ground.**
- Proved: each is inside the hedge, and clear of the pond, beds, trees and lamps. Walking never takes
  anyone from walkable ground to anywhere else.
- Only tested: a layout is always found, its gate is walkable, each viewpoint can be reached on
  foot, and each arrow points at the next.

**No other scraps block a picture.**
- Proved: no corner of another picture's scraps is on a line of sight to a picture, out to the
  greatest depth at which scraps hang. Other scraps can be seen behind it, and dim when it's found.
- Only tested: the check that keeps trees and lamps out of the view. That every garden passes that
  check is proved.

**A shared link rebuilds the same garden.**
- Proved: a link's code reads back as exactly the message, clues and seed that went into it. The
  garden is worked out from those alone.
- Only tested: a link that's cut short or has a wrong letter is refused, and one old link still puts
  every scrap in the same place.

## What the brief left open

- Pictures are found in order. One whose turn hasn't come blows about when you near its spot, so
  that nobody stumbles on the message. A reload starts the walk again.
- Someone who stops within about a meter of the spot is eased onto it, and turned to the picture.
- The scraps are the same on every device, but the letters on them are in that device's fonts.
- A link isn't encrypted. Anyone who has it can walk the garden, or decode it.
- A clue holds 300 points, counted after its lines are thinned, so that links stay short.
- If a device asks for less motion, the breeze, the lights and the preview's camera hold still.

## The code

In site/src, rules/ has the model and its claims, with no vars or views. Start at garden.stet and
sight.stet. paint/ draws a garden, maker/ is the sender's screen, and walk/ is the recipient's.

It uses Stet's look, icons, dialog, toasts, tooltips, sortable, undo and gestures. It leaves out
widgets/shortcuts, which runs a command for each press where walking needs held keys, and
widgets/tabs, since the row of clues has to be sortable.
