# Cones That Won't Stay Down

A parking lot of eight roly-poly traffic cones, and a toy car to shove through them. Bend a cone's
base or slide its hidden weight, and the page works out the angles at which it can rest and marks
them on its rim. Some cones snap upright, some sway lazily and some prefer lying down. Set up a
shot, change a cone, and try the very same shot again.

It's HTML and SVG, written in Stet. Stet's pages are experimental, and this one has only been tried
in Chromium.

    stet run --watch    # serves it at http://127.0.0.1:8080, with Node 22.15 or later
    stet test
    stet prove

## Playing

- **The car.** Press *Shove the car*, drag it, press the asphalt to call it, or use the arrow keys.
  From the left or the right, it throws a cone that's dead ahead toward the player, and it turns
  right round with its nose away from the player.
- **A cone.** Tap it to poke it, pull it over by its top, or carry it by its base. Several fingers
  can each hold one. Touching a cone, or its tile, puts it on the bench.
  The keyboard can poke a cone to the right, put it down on a rest or hit it with the car. It can't
  pull one over or poke it to the left, and it only carries one in a set-up.
- **The bench.** Drag the white knobs and the gray weight, or Tab to one and use the arrow keys,
  with Shift for larger steps. With *Mirror* on, a knob takes its twin along. Green dots are resting
  marks, and red triangles are tipping points. Ctrl+Z undoes a change. A touch or a key that doesn't
  move its part changes nothing.
- **Above the bench** is how long a small sway takes. The cone is pushed to each side of its lowest
  rest, a push that carries it past a tipping point is left out, and the shorter time is shown. Only
  gravity and drag count toward it. Snappy or Lazy follows that time.
- **Under the bench** is a graph of the center of weight's height at each tilt, on a logarithmic
  scale, and a picture of each way to rest. Press one to put the cone down that way. In the graph,
  resting marks sit on the line and tipping points hang under it. Two of one kind may overlap.
- **When two cones collide,** each rocks away from the other. A still cone takes 70% of the knock
  and the one that hits it 30%, and two that meet head on take half each. The burst and the note are
  the slower one's. Things in the very same place are pushed apart.
- **A push from neither side** still picks one. A tap on a cone's exact middle, straight above or
  below its hub, tips it to the right. So does the car, from exactly in front or behind. When two
  cones meet exactly that way, the slower tips to the left and the other to the right.
- **On a touch screen,** a finger on the lot or the middle of the bench drags, and anywhere else it
  scrolls. In a low window the lot shrinks, to leave room for that and for its buttons. A finger
  sets a slider when it's lifted from a tap, or has slid 16 pixels along it. One that's on
  Heaviness stops setting it when another cone is put on the bench.
- **Dares** are six things to try. A cone counts as down when it's tilted more than 65°.

Hits are silent until the page has had a click, a finished tap or a key press.

## The horn

*Honk*, or each press of H without Ctrl, Alt or Meta, beeps if *Sound* is on and shows "Beep!" by
the car. It works at any time, and doesn't call a run off, clear a result or choose a cone. A tap
honks once, as the finger lifts, and any fingers in the lot keep their hold.

- **A fright.** Each cone whose spot is 400 mm or less from the car's middle, along the ground,
  looks startled for 0.7 seconds and hops 30 mm. One that's held, or already in the air, looks
  startled but doesn't hop.
- **The hop is only for show.** A cone goes on rocking, sliding and being hit just as it would have,
  so no honk can change how a run ends (rule 9), or win a dare or a puzzle.
- **A honk is cut short** when the lot is swapped for another, as by *Go*, *Skip* or *Tidy up*.

## Shots

The page opens in free play. *Set up a shot* puts that lot aside, and *Free play* brings it back as
it was left. Nothing in free play changes the shot.

- **Setting up** holds the lot still, so *Poke* is off. Carry a cone or the car, or Tab to one and
  use the arrow keys, with Shift for larger steps. Places are 5 mm apart. A thing that's let go on
  another, or past an edge, takes the nearest free place. As in a collision, a cone takes up the
  circle under its brim. The list under the bench picks a cone's starting rest, and until one is
  picked, the cone starts on whichever rest is its lowest. If it lies equally low on both sides,
  that may be either.
- **A move** leaves every other thing where it's shown, and that becomes its place in the shot. A
  drag of 16 mm or less along the ground is only a tap. The ground that another finger has carried
  a thing off is free, and if that thing is never put down, it goes back as near as it can.
- **The arrow** shows the aim, in whole degrees, and the power, in tenths of Shove's speed. Drag its
  knob, or use the sliders. If the arrow is cut short, the power changes by how far the knob is
  dragged. *Start over* brings back the first shot. Undo is only for designs.
- **A run** starts from the set-up at *Go*, and ends when everything is still. *Skip* jumps there.
  Pushing, carrying, putting down or driving anything calls it off, with no result. After that, or
  after the end, the lot can be played with as in free play, until *Set up again*. A change of
  design or shot calls a run off too, and brings back the set-up. So does pressing *Set up a shot*.
- **The result** shows each cone on its last rest. It stays until the next *Go*, or until a puzzle
  is opened or left, and free play doesn't clear a puzzle's. If the previous finished run was of
  the same shot, each verdict that changed stands out and says what it was. Picking the rest that a
  cone starts on anyway isn't a change or a new shot, but it's the pick when the cone is reshaped.
  - *Stayed up:* it was never down.
  - *Got back up:* it was down at some moment, however brief, and isn't at the end.
  - *Knocked down:* it's down at the end, and wasn't at the start.
  - *Still down:* it's down at both.
- **Each verdict has a look of its own,** and one that has changed stands out more than any of them.
- **Reshaping** never changes the shot, and aiming changes no place in it. A cone whose picked rest
  has gone starts on the nearest resting mark, either way round. A tie goes to the one nearer
  upright, and then to the right.
- **Things that have come to overlap,** by reshaping, a new rest or the car's turning, start moved
  apart. The car stays, and so does the cone that's further back, or else further left. The other
  starts at the nearest free place, as does a cone whose tip would be past an edge.
- **Puzzles** are three shots that can't be changed, each with a goal and a star. They use the
  player's designs, and only a finished run of the puzzle itself wins one. In its result, each cone
  that the goal names says whether it did its part, and if it didn't, what it must do.
- **Dares** can be won in a run or the play after it, but not one that the set-up already meets. So
  laying six cones down and pressing *Go* is no Strike, but laying five down and knocking over a
  sixth is. The four that are about a design are won at the bench, as soon as it's made.

## What's saved

The browser keeps the designs, the shot, the stars and the sound setting, and tabs follow each
other. It doesn't keep results, or where things are in free play.

A saved shot that can't be read goes back to the first shot, with a notice, and costs no design or
star. The next change to the shot copies the old text to the key `shot.unread`.

A saved cone that can't be read goes back to its first design, and a notice names it. If nothing of
the saved designs can be read, as when the text isn't JSON, all go back, and one notice says so. The
stars and the sound setting stay. The notice comes at each visit until the next change, which copies
the old text to the key `cones.unread`.

Stars that can't be read are lost, with no notice.

## The rules

1. A resting mark appears only where a small tilt either way would raise the center of weight.
2. Around any base with separate balance points, stable and unstable ones alternate and are equal
   in number.
3. Every angle at which the outline can rest is marked, however shallow its dip is. Only a rest
   that's under half a degree from its tipping point may go unmarked.
4. A collision between two cones depends on their designs and motion, and never on which cones they
   are.
5. A cone and its mirror image show the same sway time and the same temper.
6. A saved cone that can be read is never lost because another can't be.
7. A resting cone and its mirror image, pushed in mirrored ways, rock equally far and end on
   mirrored rests. That goes for a tap, the Poke button, the car and another cone.
8. A push on a resting cone is never weaker for the side that it comes from. On any rest, the cone
   sets off with all of the push's energy, on the edge that it's pushed toward.
9. The same shot with the same designs always ends exactly the same way, with the same places,
   rests, verdicts and dares met. That's so at any frame rate, watched or skipped, whatever came
   before.
10. Every cone starts a run at rest on one of its own resting marks.
11. Every verdict is true of the run that was played.
12. A honk frightens no cone that's over 400 mm from the car.
13. A honk never changes a design or the shot.
14. One finger can always scroll to every control, by a strip at least 44 pixels across, on an
    upright phone and in any window from 568 by 320 up. On a sideways phone, the whole lot and its
    buttons fit on the screen together.
15. Scrolling never changes a design or the shot, and calls no run off.
16. In a set-up, moving one thing moves no other, and a thing that's put on free ground stays just
    there.
17. Pressing the rest that a cone already starts on never makes a new shot.

The page measures how high the center of weight is at every quarter of a degree of a full turn, to
1e-12 mm. The marks, the graph and the rocking all come from that one list of heights.

- "A small tilt" is a quarter of a degree, and a mark can be that far from the true angle.
- A rest that goes unmarked takes its tipping point with it. The list and the dares don't count
  them, and no cone stops there.
- Level ground that's at most half a degree wide counts as one point, in its middle, and the small
  tilt is then the one that leaves it. Any wider is a level stretch, which gets no mark. No design
  is known to have one.
- Five equal spokes are measured as a true half circle. Any other base is measured as the curves
  that are drawn, and a dip in those gets its mark even if it's too shallow to see.

**Proved:**

- **Rules 1 to 3, as far as that list of heights goes,** for every cone (`balance.stet` and
  `cone.stet`).
  - A resting mark is only in a dip of the heights, and a tipping point only on a peak.
  - Every dip and peak has one mark, at its middle angle, unless it's a level stretch.
  - The marks are in order from left to right. If the cone has no level stretch, the two kinds
    alternate all the way round and are equal in number.
- **Rule 5.** Two designs that are mirror images get exactly the same sway time and temper
  (`temper.stet`). That the time and the temper are right is only tested.
- **Rule 10.** In any shot, with any designs, every cone starts still, on one of its own resting
  marks (`layout.stet`). That it's the mark nearest to the one picked is only tested.
- **Rule 11.** A run moves in ticks of 1/240 of a second. Each cone's verdict fits whether it was
  down at the start, after any tick and at the end (`run.stet`). That *Skip* plays the same ticks,
  and that the result waits for the end, is only tested.
- **Rule 12.** A honk startles every cone within 400 mm of the car, and no other. It starts a hop for
  just those of them that are neither held nor in the air (`horn.stet`).
- **Part of rule 13.** A honk never saves anything (`play.stet`). That it changes nothing on the
  bench, in the set-up or in Undo is only tested.
- **Puzzles.** A finished run of a puzzle counts as a win just when every cone that the goal names
  has done its part (`puzzles.stet`). That no other run wins, and that a win gets its star, is only
  tested.
- **Coming to rest.** A rolling cone only comes to rest on one of its resting marks
  (`rocking.stet`). That it ever stops, or leaves a rest that reshaping has taken away, is only
  tested.
- **Staying in the lot.** No hit or pull takes the middle of the car, or the ground under a cone's
  base, past an edge (`lot.stet`). That doesn't cover the rest of a cone, such as its tip, or a sum
  that goes wrong and leaves a thing with no place at all.

**What the proofs leave out.** They take a cone's heights as measured, and don't show that its
outline, center of weight or heights are right for its design. Nor do they reach the page. That it
gives these rules the lot and the designs on the screen, and draws the marks, hops and results that
they give back, is only tested.

**Only tested:**

- The measuring. It's compared with slow, plain answers in `plain.tests`, on generated cones from
  `recipes.tests` that are uneven, mirrored or round, and often on the brink of a new mark.
  - A small tilt from a mark raises or lowers the center of weight, with no allowance for error.
  - Each mark is within 0.3° of a true balance of its kind, and each true balance has a mark unless
    the next is less than half a degree away. Those balances are found without any heights.
  - A round base's marks are the ones that the formula for a circle gives.
  - The center of weight is within 0.1 mm of a finer sum's. The other checks take it as it is.
- Each mark's place is on the drawn rim, under the center of weight, and in order round the rim.
- The bench, the graph, the list of rests and the lot show those marks, on a few fixed designs.
- The weight stays inside the shell.
- A cone that's left alone gains no energy and does stop, even from a level ledge, and one that's
  reshaped finds a new mark.
- Rule 4, by renaming the cones of generated pile-ups. Both cones of a collision rock, and an even
  cone that stands straight tips at least as far as a twin that hits it.
- Rule 6, on generated mixes of good and damaged designs, and in the page.
- Rule 7, to 0.5°, by mirroring the whole lot. The pushes are generated, at several angles and
  speeds, beside the edges, and with a neighbor that's hit at the same time.
- Rule 8, on every rest of generated cones, for each kind of push from each side.
- Rule 9, in the page, at several frame rates, hidden, skipped and after free play. Frames only
  decide how many ticks are shown at a time. It hasn't been compared between browsers, whose sines
  may differ in the last digit.
- Rule 14, by swiping at five sizes of sideways phone. `test/strips.py` looks for the strip all the
  way down the page, at sixty sizes.
- Rule 15, on the sliders. `test/swipes.py` swipes from every control on an upright phone. Touch has
  only been tried in Chromium's emulation, and on no real phone.
- Rule 16, on generated moves in crowded shots, and in the page by key, mouse and two fingers.
- Rule 17, on generated reshapings and presses before and between two runs, and in the page.
- On generated shots and designs: a run ends, a cone starts on the nearest of its marks, and things
  start apart and inside the edges.
- A run with honks through its first three seconds ends just as it does with no honk, on two fixed shots.
- A hop's height and arc, the H key, and that the buttons stay on one row from 360 pixels up.
- What calls a run off, which verdicts stand out, and saving the shot. Each verdict has its own
  emblem and style, but the colors have only been looked at.
- The first designs lose each puzzle, and a few presses at the bench win it.
- The graph's marks don't cover the other kind or its words, and each rest's name takes one line.
- The sway times, the graph, the dares, the gestures, Undo and saving.
- Knocks aren't saved up before the first tap, and play after it, and a honk beeps only if *Sound*
  is on, and once for each press, with up to three other fingers down. `test/sound.py` checks that.
  No test listens to how they sound. The scripts run in Chromium, under `stet test --scripts`.

A cone is a flat shape that only rocks sideways, gravity is about half its real strength, and the
collisions are tuned for fun and not for accuracy. A cone on an almost level slope is eased
downhill, so that it doesn't take minutes to settle. A still cone always takes more of a knock than
a twin that hits it, but they rock opposite ways. So where a rest is much steeper on one side, as
when a cone lies on its side, the one that's hit can still tip less.

Where a rest is uneven, the same push can swing a cone further one way than the other.

A cone loses energy at every corner that it rolls over, even the first, and a mark can be a quarter
of a degree short of the corner that it stands for. So about one poke in twenty on Surprise cones
loses over a quarter of its energy just after it sets off, as the same poke does in a mirror.

## The code

It's all in `site/src`.

| For | Files |
|-|-|
| The balance points | `balance` |
| A cone's shape and weight | `design`, `editing`, `outline`, `curve`, `polygon`, `cone`, `temper` |
| Motion | `rocking`, `pose`, `car`, `bumps`, `hand`, `ground`, `lot`, `horn` |
| The first cones, the dares and what's saved | `cast`, `dares`, `garage` |
| Shots | `shot`, `layout`, `aiming`, `run`, `verdict`, `report`, `puzzles` |
| State | `workshop`, `setup`, `play`, `stars`, `sound` |
| Views | `app`, `scenery` and each `_view` |

It uses Stet's look, icons, toasts, tooltips, shortcuts and undo. It leaves four parts that might
have fitted. The row of cones and the switch to shots aren't widgets/tabs, which would take the
arrow keys from the car whenever one had just been pressed. Dragging isn't extra/gestures, which
joins several fingers into one motion, where here each holds its own thing. The result isn't
extra/data_table, since it's a row of pictures in the tiles' order, with nothing to sort or search.
The sliders aren't widgets/range_slider, which has two thumbs and the browser's way with a touch.
