# Reviews

## 2027-01-09, at 79b8882

Two small bugs, both in setting up a shot. None was found in the marks, the horn or saving.

### Bugs

Both were seen in the built page, in Chromium, starting with nothing saved.

**1. Picking the rest that a cone starts on anyway can count as a new shot, and then no changed
verdict stands out.**

- *Input.* Set up a shot, aimed 5° back. Choose Tilly and pick its rest, "18.25° right". Set its
  heaviness to 200 g, so that it starts on "18.75° right". Press Go and Skip: Dozy is "Knocked
  down". Press Set up again, and press Tilly's "18.75° right", which already shows as picked. Move
  Dozy's weight 24 mm down (Shift+Down four times), and press Go and Skip.
- *Right answer.* Dozy's "Got back up" stands out, and says that it was "Knocked down". README.md
  says "Picking the rest that a cone started on anyway isn't a new shot."
- *What it did.* Dozy "Got back up", and nothing stands out. Without the press on "18.75° right",
  which moves nothing, the same steps give the right answer.
- *Also.* After a run of the first shot, press Set up again and then Pip's "Upright". The result is
  now labeled "before your latest change", though nothing that it depends on has changed.

**2. A thing that's put on free ground jumps somewhere else, if a neighbor had been moved apart from
it.**

- *Input.* Set up a shot, and put Pip at 170, 720. Aim straight back. The car stays at 170, 600, and
  Pip makes room at 170, 770. Tab to the car and press Left once.
- *Right answer.* The car goes to 165, 600, which is clear of everything on the screen. README.md
  says that places are 5 mm apart, and only a thing that's "let go on another, or past an edge"
  takes some other place. Of things that have come to overlap, it says "The car stays".
- *What it did.* The car jumped 50 mm back, to 165, 550, and Pip jumped to 170, 720. Each of the
  four arrow keys sends the car 50 mm back, even Down. Dragging it to 170, 580 puts it at 170, 550.
  The new place is saved, and a shot has no Undo.
- *Cones do it too.* Put Dot at 610, 685, and widen Pip's shoulders to 84, so that Dot makes room at
  635, 685. Tab to Pip and press Up once. Pip goes from 500, 685 to 475, 680, and not to 500, 680.

### For the owner to decide

- **Which side should an even cone start on, when it lies equally low on both?** In the first shot,
  Flop starts on 107° right at every heaviness but 110 g, one notch from its own, where it starts on
  107° left. So a small change turns it round in what counts as the same shot. Of 1,105 mirrored
  Surprise cones whose lowest rest isn't upright, 7 start on the left. README.md's "then to the
  right" is only given for a picked rest. Flop's turn changed no verdict from the first places, at
  any aim and powers 5 to 10.
- **Should Free play count as leaving a puzzle?** Run Trading places, press Free play, and try that
  puzzle again. Its old result is still shown, and still true. README.md says that a result stays
  "until a puzzle is opened or left".
- **Should damaged stars get a notice, as damaged cones and shots do?** With `["strike","zzz"]`
  stored under `dares`, the page shows "0 of 6" and says nothing. Playing can't bring that about.

### What was tried

- *The rules, in bulk.* 2,500 random shots with extreme designs, half of them crowded into a corner,
  all ended on resting marks, the longest after 26 seconds. 30,000 random designs all had equal
  numbers of each mark, no level stretch, the weight inside, a sway time, and as many marks as their
  mirror images.
- *The horn.* Cones at exactly 400 mm and just beyond, straight and on a slant. H with each modifier,
  and with the focus on sliders, knobs, the switch and buttons that had just been disabled. Honking
  all through each puzzle's run, which ended just as a silent, skipped one did. Nobody listened.
- *Saving.* Cones and shots that were cut short, empty or partly damaged, storage that was full or
  refused, and two tabs that took turns to edit and undo.
- *The page.* Results at 360 and 1280 pixels, a drag that ends outside the lot, and 565 random
  clicks, drags and keys, with no error. Several fingers and other browsers weren't tried.
