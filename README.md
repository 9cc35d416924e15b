# Cones That Won't Stay Down

This page is a toy for a child who likes knocking things over. It has a parking lot of eight
roly-poly traffic cones, and a toy car to shove through them. You can bend a cone's base or slide
its hidden weight, and the page works out the angles at which it can rest and marks them on its rim.
Some cones snap upright, some sway lazily and some prefer lying down.

## Starting it

The page is HTML and SVG, written in Stet. With Stet and Node 22.15 or later, run this command and
open http://127.0.0.1:8080.

    stet run --watch

On your first visit, try this.

1. Press *Set up a shot*, then *Go*, and then *Skip* if you don't want to watch. The result under
   the lot says that Dozy, the purple cone, was "Knocked down".
2. Press Dozy's tile, which is under the result. That puts Dozy on the bench, where it's cut open.
   Drag its gray weight straight down, as far as it will go.
3. Press *Go* again. It's the very same shot, but now Dozy "Got back up", and its card stands out.

`stet prove` proves the rules below, and `stet test --scripts` runs the tests, many of them in
Chromium.

## The rules that must always hold

What's proved holds for every input, but no proof reaches the page itself. It's only tested that the
page gives these rules the lot and the designs on the screen, and draws what they give back.

### Resting marks

The page measures how high a cone's center of weight is at every quarter of a degree of a full turn,
to 1e-12 mm. The marks, the graph and the rocking all come from that one list of heights. The proofs
take the list as measured, and don't show that the outline, the center of weight or the heights are
right for the design. Tests compare those with slow, plain answers, on generated cones that are
uneven, mirrored or round, and often on the brink of a new mark.

1. **A resting mark appears only where a small tilt either way would raise the center of weight, and
   every such angle is marked, however shallow its dip is.** A small tilt is a quarter of a degree.
   Only a rest that's under half a degree from its tipping point may go unmarked.
   - It's proved that a resting mark is only in a dip of the heights, and a tipping point only on a
     peak. Every dip and peak has one mark, at its middle angle, unless it's a level stretch that's
     over half a degree wide (`balance.stet` and `cone.stet`).
   - It's only tested that the heights are true. A small tilt from a mark raises or lowers the
     center of weight, with no allowance for error. Each mark is within 0.3° of a true balance of
     its kind, and each true balance has a mark unless the next is under half a degree away. Those
     balances are found without any heights. A round base's marks fit the formula for a circle. The
     center of weight is within 0.1 mm of a finer sum's, and the other checks take it as it is.
   - It's only tested that each mark is on the drawn rim, under the center of weight and in order
     round the rim. A few fixed designs show that the bench, the graph, the list of rests and the
     lot all draw those marks.
2. **Around any base with separate balance points, stable and unstable ones alternate and are equal
   in number.**
   - It's proved that the marks are in order from left to right, and that if the cone has no level
     stretch, the two kinds alternate all the way round and are equal in number (`cone.stet`).
3. **The weight stays inside the shell.**
   - This is only tested, on generated cones.

### Motion

4. **A cone that's left alone gains no energy, and comes to rest on one of its resting marks.**
   - It's proved that a rolling cone never comes to rest anywhere else (`rocking.stet`).
   - It's only tested that it gains no energy, that it does stop, even from a level ledge, and that
     it leaves a rest which reshaping has taken away.
5. **Nothing leaves the lot.**
   - It's proved that no hit or pull takes the middle of the car, or the ground under a cone's base,
     past an edge (`lot.stet`). That doesn't cover the rest of a cone, such as its tip, or a sum
     that goes wrong and leaves a thing with no place at all.
   - It's only tested, on generated play, that every thing keeps a place in the lot.
6. **A collision between two cones depends on their designs and motion, and never on which cones
   they are.**
   - This is only tested, by renaming the cones of generated pile-ups.
7. **Neither side is favored.** A cone and its mirror image show the same sway time and temper. If
   they're resting and are pushed in mirrored ways, they rock equally far and end on mirrored rests.
   On any rest and from either side, a cone sets off with all of a push's energy, on the edge that
   it's pushed toward. That goes for a tap, the *Poke* button, the car and another cone.
   - It's proved that mirrored designs get exactly the same sway time and temper (`temper.stet`).
   - It's only tested that the time and the temper are right. The rocking is only tested too, to
     0.5°, by mirroring the whole lot. Those pushes are generated at several angles and speeds,
     beside the edges, and with a neighbor that's hit at the same time. The energy is tested on
     every rest of generated cones, for each kind of push from each side.

### Shots

A shot is the place of each thing, the rest that's picked for each cone, and the car's aim and
power. A run is one playing of a shot.

8. **In a set-up, moving one thing moves no other, and a thing that's put on free ground stays just
   there.**
   - This is only tested, on generated moves in crowded shots, and in the page by key, mouse and two
     fingers.
9. **Every cone starts a run at rest on one of its own resting marks.**
   - It's proved for any shot and any designs (`layout.stet`).
   - It's only tested, on generated shots, that this is the mark nearest to the one that was picked,
     and that things start apart and inside the edges.
10. **The same shot with the same designs always ends exactly the same way,** with the same places,
    rests, verdicts and dares met. That's so at any frame rate, watched or skipped, whatever came
    before.
    - This is only tested, in the page, at several frame rates, hidden, skipped and after free play.
      It hasn't been compared between browsers, whose sines may differ in the last digit.
11. **Pressing the rest that a cone already starts on is no change, and never makes a new shot.**
    - This is only tested, on generated reshapings and presses before and between two runs, and in
      the page.
12. **Every verdict is true of the run that was played.** A run moves in ticks of 1/240 of a second,
    and frames only decide how many of them are shown at a time.
    - It's proved that each cone's verdict fits whether it was down at the start, after any tick and
      at the end (`run.stet`).
    - It's only tested that a run ends, that *Skip* plays the same ticks, and that the result waits
      for the end.
13. **Only a finished run of the puzzle itself wins a puzzle, and only if it meets the goal.**
    - It's proved that such a run is a win just when every cone that the goal names has done its
      part (`puzzles.stet`).
    - It's only tested that no other run wins and that a win gets its star. Tests also show that the
      first designs lose each puzzle, and that a few presses at the bench win it.

### The horn, saving and touch

14. **A honk frightens just the cones within 400 mm of the car, and changes nothing else.** It never
    changes a design or the shot. A fright is only for show, so a cone goes on rocking, sliding and
    being hit as it would have, and no honk changes how a run ends or wins a star.
    - It's proved that a honk startles those cones and no other, and starts a hop for just those of
      them that are neither held nor in the air (`horn.stet`). It's also proved that a honk never
      saves anything (`honking.stet`).
    - It's only tested that it changes nothing on the bench, in the set-up or in Undo. On two fixed
      shots, a run with honks through its first three seconds ends as it does with none.
15. **A saved cone that can be read is never lost because another can't be.**
    - This is only tested, on generated mixes of good and damaged designs, and in the page.
16. **One finger can always scroll to every control, and scrolling changes nothing.** There's a
    strip at least 44 pixels across to scroll by, on an upright phone and in any window from 568 by
    320 up. On a sideways phone, the whole lot and its buttons fit on the screen together. No scroll
    changes a design or the shot, or calls a run off.
    - This is only tested, by swiping on the sliders and at five sizes of sideways phone.
      `test/strips.py` looks for the strip all the way down the page, at sixty sizes, and
      `test/swipes.py` swipes from every control on an upright phone.

## The finer rules of play

Apart from what the rules above cover, these are only tested.

### In the lot

- **To move the car,** press *Shove the car*, drag it, press the asphalt to call it, or use the
  arrow keys. From the left or the right, it throws a cone that's dead ahead toward the player, and
  it turns right round with its nose away from the player.
- **To move a cone,** tap it to poke it, pull it over by its top, or carry it by its base. Touching
  a cone, or its tile, puts it on the bench.
- **Several fingers** can each hold a thing, and a second finger on a thing takes it from the first.
  Leaving the tab lets go of everything.
- **A drag of 16 mm or less** on a cone, or on anything in a set-up, is only a tap. That's measured
  along the ground in a set-up, and otherwise in the picture.
- **When two cones collide,** each rocks away from the other. A still cone takes 70% of the knock
  and the one that hits it 30%, and two that meet head on take half each. So an even cone that
  stands straight tips at least as far as a twin that hits it. The burst and the note are the slower
  one's. Things in the very same place are pushed apart.
- **A push from neither side** still picks one. A tap on a cone's exact middle, straight above or
  below its hub, tips it to the right. So does the car, from exactly in front or behind. When two
  cones meet exactly that way, the slower tips to the left and the other to the right.
- **A cone is down** when it's tilted more than 65°.
- **To honk,** press *Honk*, or H without Ctrl, Alt or Meta. Each press beeps once if *Sound* is on,
  and shows "Beep!" by the car. A tap honks as the finger lifts, and any fingers in the lot keep
  their hold. The horn works at any time, and doesn't call a run off, clear a result or choose a
  cone. It's cut short when the lot is swapped for another, as by *Go*, *Skip* or *Tidy up*.
- **A frightened cone** looks startled for 0.7 seconds, and hops 30 mm unless it's held or already
  in the air. The horn's reach is measured along the ground, from the car's middle to the cone's
  spot.
- **Hits are silent** until the page has had a click, a finished tap or a key press, and aren't
  saved up meanwhile.
- **The buttons under the lot** stay on one row from 360 pixels up. In a low window the lot shrinks,
  to leave room for them and for scrolling.

### At the bench

- **To reshape a cone,** drag the white knobs and the gray weight, or Tab to one and use the arrow
  keys, with Shift for larger steps. With *Mirror* on, a knob takes its twin along. A touch or a key
  that doesn't move its part changes nothing. Leaving the tab finishes a drag.
- **Undo,** or Ctrl+Z, takes back a change of design. A shot has no Undo.
- **The marks** are green dots for rests and red triangles for tipping points.
- **Above the bench** is how long a small sway takes. The cone is pushed to each side of its lowest
  rest, a push that carries it past a tipping point is left out, and the shorter time is shown. Only
  gravity and drag count toward it. Whether the cone is Snappy or Lazy follows that time.
- **Under the bench** is a graph of the center of weight's height at each tilt, on a logarithmic
  scale. Resting marks sit on the line and tipping points hang under it, so that neither covers the
  other kind or the words. Two of one kind may overlap.
- **The list of rests** has a picture of each way to rest, with its name on one line. Pressing one
  puts the cone down that way.
- **On a touch screen,** a finger on the lot or the middle of the bench drags, and anywhere else it
  scrolls. A finger sets a slider when it's lifted from a tap, or has slid 16 pixels along it. One
  that's on Heaviness stops setting it when another cone is put on the bench.

### Setting up a shot

- **The page opens in free play.** *Set up a shot* puts that lot aside, and *Free play* brings it
  back as it was left. Nothing in free play changes the shot.
- **A set-up holds the lot still,** so *Poke* is off. *Start over* brings back the first shot.
- **To move a thing,** carry it, or Tab to it and use the arrow keys, with Shift for larger steps.
  Places are 5 mm apart. A thing that's let go on another, or past an edge, takes the nearest free
  place. As in a collision, a cone takes up the circle under its brim. After a move, the place where
  each thing is shown becomes its place in the shot.
- **The ground that another finger has carried a thing off is free.** A thing that's never put
  down, as when the tab is left, goes back as near to its place as it can.
- **The arrow** shows the aim, in whole degrees, and the power, in tenths of Shove's speed. Drag its
  knob, or use the sliders. If the arrow is cut short at the picture's edge, the power changes by
  how far the knob is dragged. Aiming changes no place in the shot.
- **The list of rests picks how a cone starts.** Until one is picked, the cone starts on whichever
  rest is its lowest, and if it lies equally low on both sides, that may be either. Pressing the
  rest that it starts on anyway does make that the pick for when the cone is reshaped.
- **Reshaping never changes the shot.** A cone whose picked rest has gone starts on the nearest
  resting mark, either way round. A tie goes to the one nearer upright, and then to the right.
- **Things that have come to overlap,** by reshaping, a new rest or the car's turning, start moved
  apart. The car stays, and so does the cone that's further back, or else further left. The other
  starts at the nearest free place, as does a cone whose tip would be past an edge.

### Runs, results and stars

- **A run** starts from the set-up at *Go*, and ends when everything is still. *Skip* jumps there.
  Pushing, carrying, putting down or driving anything calls it off, with no result. After that, or
  after the end, the lot can be played with as in free play, until *Set up again*. A change of
  design or shot calls a run off too, and brings back the set-up. So does pressing *Set up a shot*.
- **The result** shows each cone on its last rest, with one of four verdicts, each of which has a
  look of its own.
  - *Stayed up* means that it was never down.
  - *Got back up* means that it was down at some moment, however brief, and isn't at the end.
  - *Knocked down* means that it's down at the end, and wasn't at the start.
  - *Still down* means that it's down at both.
- **A result stays** until the next *Go*, or until a puzzle is opened or left. Free play only hides
  it, even a puzzle's. While the shot or a design differs from its run's, it's labeled "before your
  latest change".
- **A verdict that has changed** stands out more than any other, and says what it was, if the
  previous finished run was of the same shot.
- **Puzzles** are three shots that can't be changed, each with a goal and a star. They use the
  player's designs. In a puzzle's result, each cone that the goal names says whether it did its
  part, and if it didn't, what it must do.
- **Dares** are six things to try, each with a star. The four that are about a design are won at the
  bench, as soon as it's made. The others can be won in free play, in a run or in the play after it,
  but a run and that play never win one that their set-up already met. So laying six cones down and
  pressing *Go* is no Strike, but laying five down and knocking over a sixth is.

### What's saved

- **The browser keeps** the designs, the shot, the stars and the sound setting, and tabs follow each
  other. It doesn't keep results, or where things are in free play.
- **A saved shot that can't be read** goes back to the first shot, with a notice, and costs no
  design or star. The next change to the shot copies the old text to the key `shot.unread`.
- **A saved cone that can't be read** goes back to its first design, and a notice names it. If none
  can be read, as when the text isn't JSON, all go back, and one notice says so. The stars and the
  sound setting stay. The notice comes at each visit until the next change, which copies the old
  text to the key `cones.unread`.
- **Stars that can't be read** are lost, with no notice. The dares' stars and the puzzles' are kept
  apart, so damage to one list doesn't cost the other.

## Known limits

- Stet's pages are experimental, and this one has only been tried in Chromium. Touch has only been
  tried in Chromium's emulation, and on no real phone.
- *Honk* is the only button that takes a tap while another finger is down.
- The keyboard can poke a cone to the right, put it down on a rest or hit it with the car. It can't
  pull one over or poke it to the left, and it only carries one in a set-up.
- `test/sound.py` counts the tones, with up to three other fingers down, but no test listens to how
  they sound. The verdicts' colors have only been looked at.
- A mark can be a quarter of a degree from the true angle. A rest that goes unmarked takes its
  tipping point with it. The list and the dares don't count them, and no cone stops there.
- Level ground that's at most half a degree wide counts as one point, in its middle, and the small
  tilt is then the one that leaves it. No design is known to have any that's wider.
- Five equal spokes are measured as a true half circle. Any other base is measured as the curves
  that are drawn, and a dip in those gets its mark even if it's too shallow to see.
- A cone is a flat shape that only rocks sideways, gravity is about half its real strength, and the
  collisions are tuned for fun and not for accuracy. A cone on an almost level slope is eased
  downhill, so that it doesn't take minutes to settle.
- Where a rest is uneven, the same push can swing a cone further one way than the other. So if one
  side is much steeper, as when a cone lies on its side, a cone that's hit can tip less than the
  twin that hits it.
- A cone loses energy at every corner that it rolls over, even the first, and a mark can be just
  short of the corner that it stands for. So about one poke in twenty on Surprise cones loses over a
  quarter of its energy just after it sets off, as the same poke does in a mirror.

## A map of the code

The code is all in `site/src`. These files hold the rules, and have no state.

| For | Files |
|-|-|
| The balance points | `balance` |
| A cone's shape and weight | `design`, `editing`, `outline`, `curve`, `polygon`, `cone` |
| The words for a cone | `posture`, `temper` |
| The lot and its motion | `cast`, `ground`, `rocking`, `pose`, `car`, `bumps`, `lot`, `horn` |
| Holding a thing | `hand` in play, `carry` in a set-up, and `holding` for what they share |
| Shots and runs | `shot`, `layout`, `aiming`, `run`, `verdict`, `report`, `same_shot` |
| Winning stars | `dares`, `puzzles` |
| Reading saved designs | `garage` |
| Small tools | `vector`, `keys`, `frames` |

These hold the state and the views.

| For | Files |
|-|-|
| The bench and Undo, and saving the designs | `workshop`, `saved_cones` |
| The phases of play, and the run | `play` |
| The lot in a set-up, and the one that can be pushed about | `setup`, `loose` |
| Where hands and keys go | `controls`, `steering` |
| The result, the stars, the horn and the sound | `result`, `stars`, `honking`, `sound` |
| The views | `app`, `scenery` and each `_view` |

A file's tests are beside it, and `pushes.tests` and `scrolling.tests` are about rules 7 and 16.
`helpers/` has what the tests share, `recipes.tests` generates cones and shots, and `plain.tests`
has the slow, plain answers. The scripts in `test/` drive Chromium for what a page test can't see.

Some things look like copies of the code, but are there to check it, so never merge them with it.
They are every spec function, all of `plain.tests`, `plain_verdict` in `run.tests` and `in_mirror`
in `temper.tests`.

The page uses Stet's look, icons, toasts, tooltips, shortcuts and undo. It leaves four parts that
might have fitted. The row of cones and the switch to shots aren't widgets/tabs, which would take
the arrow keys from the car whenever one had just been pressed. Dragging isn't extra/gestures, which
joins several fingers into one motion, where here each holds its own thing. The result isn't
extra/data_table, since it's a row of pictures in the tiles' order, with nothing to sort or search.
The sliders aren't widgets/range_slider, which has two thumbs and the browser's way with a touch.
