# Cones That Won't Stay Down

A parking lot of eight roly-poly traffic cones, and a toy car to shove through them. Bend a cone's
base or slide its hidden weight, and the page works out the angles at which it can rest and marks
them on its rim. Some cones snap upright, some sway lazily and some prefer lying down.

It's HTML and SVG, written in Stet. Stet's pages are experimental, and this one has only been tried
in Chromium.

    stet run --watch    # serves it at http://127.0.0.1:8080, with Node 22.15 or later
    stet test
    stet prove

## Playing

- **The car.** Press *Shove the car*, drag it, press the asphalt to call it, or use the arrow keys.
- **A cone.** Tap it to poke it, pull it over by its top, or carry it by its base. Several fingers
  can each hold one. Touching a cone, or its tile, puts it on the bench.
- **The bench.** Drag the white knobs and the gray weight, or Tab to one and use the arrow keys,
  with Shift for larger steps. With *Mirror* on, a knob takes its twin along. Green dots are resting
  marks, and red triangles are tipping points. Ctrl+Z undoes a change.
- **Under the bench** is a graph of the center of weight's height at each tilt, on a logarithmic
  scale, and a picture of each way to rest. Press one to put the cone down that way.
- **Dares** are six things to try. A cone counts as down when it's tilted more than 65°.

The browser keeps the designs, the stars and the sound setting. It doesn't keep where things are in
the lot.

## The rules

1. A resting mark appears only where a small tilt either way would raise the center of weight.
2. Around any base with separate balance points, stable and unstable ones alternate and are equal
   in number.

The page measures how high the center of weight is at every quarter of a degree of a full turn. The
marks, the graph and the rocking all come from that one list of heights. So "a small tilt" is a
quarter of a degree, and a mark can be that far from the true angle. A rest and a tipping point that
are less than half a degree apart can both be missed.
Level ground that's at most half a degree wide counts as one point, in its middle. Any wider is a
level stretch, which gets no mark.

**Proved,** in `site/src/balance.stet`, for every possible list of heights:

- A point is chosen for a resting mark only if the height rises on both sides of it, and for a
  tipping point only if it falls on both sides.
- Every such point is chosen, unless it's a level stretch.
- The valleys and hilltops alternate all the way round and are equal in number. If none of them is
  a level stretch, they're exactly the marks.

**Only tested:**

- Working out the heights from a design, and putting each mark at its angle on the rim. These are
  compared with a slow, plain calculation on generated designs, and with the outline that the page
  has drawn.
- The weight stays inside the shell.
- A cone that's left alone gains no energy and stops on a resting mark, and nothing leaves the lot.
- The sway times, the graph, the dares, the gestures, Undo and saving.

No test listens to the sound. A cone is a flat shape that only rocks sideways, gravity is about half
its real strength, and the collisions are tuned for fun and not for accuracy. A cone on an almost
level slope is eased downhill, so that it doesn't take minutes to settle.

## The code

It's all in `site/src`.

| For | Files |
|-|-|
| The two rules | `balance` |
| A cone's shape and weight | `design`, `editing`, `outline`, `curve`, `polygon`, `cone`, `temper` |
| Motion | `rocking`, `pose`, `car`, `bumps`, `hand`, `ground`, `lot` |
| The first cones, the dares and what's saved | `cast`, `dares`, `garage` |
| State | `workshop`, `play`, `stars`, `sound` |
| Views | `app`, `scenery` and each `_view` |

It uses Stet's look, icons, toasts, tooltips, shortcuts and undo. It leaves two parts that might
have fitted. The row of cones isn't widgets/tabs, which would take the arrow keys from the car
whenever a cone had just been chosen. Dragging isn't extra/gestures, which joins several fingers
into one motion, where here each holds its own thing.
