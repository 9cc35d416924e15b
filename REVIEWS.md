# Reviews

## 2027-01-09, at 79b8882

Two small bugs, both in setting up a shot. None was found in the marks, the horn or saving.

### Bugs

Both were seen in the built page, in Chromium, starting with nothing saved.

**1. Picking the rest that a cone starts on anyway can count as a new shot, and then no changed
verdict stands out.**

- *Input.* Set up a shot, aimed 5° back. Choose Tilly and pick its rest, "18.25° right". Set its
  heaviness to 200 g, so that it starts on "18.75° right". Press Go and Skip: Dozy is "Knocked
  down". Press Set up again, and press Tilly's "18.75° right", which already shows as picked. Move
  Dozy's weight 24 mm down (Shift+Down four times), and press Go and Skip.
- *Right answer.* Dozy's "Got back up" stands out, and says that it was "Knocked down". README.md
  says "Picking the rest that a cone started on anyway isn't a new shot."
- *What it did.* Dozy "Got back up", and nothing stands out. Without the press on "18.75° right",
  which moves nothing, the same steps give the right answer.
- *Also.* After a run of the first shot, press Set up again and then Pip's "Upright". The result is
  now labeled "before your latest change", though nothing that it depends on has changed.

**2. A thing that's put on free ground jumps somewhere else, if a neighbor had been moved apart from
it.**

- *Input.* Set up a shot, and put Pip at 170, 720. Aim straight back. The car stays at 170, 600, and
  Pip makes room at 170, 770. Tab to the car and press Left once.
- *Right answer.* The car goes to 165, 600, which is clear of everything on the screen. README.md
  says that places are 5 mm apart, and only a thing that's "let go on another, or past an edge"
  takes some other place. Of things that have come to overlap, it says "The car stays".
- *What it did.* The car jumped 50 mm back, to 165, 550, and Pip jumped to 170, 720. Each of the
  four arrow keys sends the car 50 mm back, even Down. Dragging it to 170, 580 puts it at 170, 550.
  The new place is saved, and a shot has no Undo.
- *Cones do it too.* Put Dot at 610, 685, and widen Pip's shoulders to 84, so that Dot makes room at
  635, 685. Tab to Pip and press Up once. Pip goes from 500, 685 to 475, 680, and not to 500, 680.

### For the owner to decide

- **Which side should an even cone start on, when it lies equally low on both?** In the first shot,
  Flop starts on 107° right at every heaviness but 110 g, one notch from its own, where it starts on
  107° left. So a small change turns it round in what counts as the same shot. Of 1,105 mirrored
  Surprise cones whose lowest rest isn't upright, 7 start on the left. README.md's "then to the
  right" is only given for a picked rest. Flop's turn changed no verdict from the first places, at
  any aim and powers 5 to 10.
- **Should Free play count as leaving a puzzle?** Run Trading places, press Free play, and try that
  puzzle again. Its old result is still shown, and still true. README.md says that a result stays
  "until a puzzle is opened or left".
- **Should damaged stars get a notice, as damaged cones and shots do?** With `["strike","zzz"]`
  stored under `dares`, the page shows "0 of 6" and says nothing. Playing can't bring that about.

### What was tried

- *The rules, in bulk.* 2,500 random shots with extreme designs, half of them crowded into a corner,
  all ended on resting marks, the longest after 26 seconds. 30,000 random designs all had equal
  numbers of each mark, no level stretch, the weight inside, a sway time, and as many marks as their
  mirror images.
- *The horn.* Cones at exactly 400 mm and just beyond, straight and on a slant. H with each modifier,
  and with the focus on sliders, knobs, the switch and buttons that had just been disabled. Honking
  all through each puzzle's run, which ended just as a silent, skipped one did. Nobody listened.
- *Saving.* Cones and shots that were cut short, empty or partly damaged, storage that was full or
  refused, and two tabs that took turns to edit and undo.
- *The page.* Results at 360 and 1280 pixels, a drag that ends outside the lot, and 565 random
  clicks, drags and keys, with no error. Several fingers and other browsers weren't tried.

## 2027-01-09, at 85d462f

A second look, mostly at touch screens and the bench. Three bugs, all on a touch screen. The code
hasn't changed since the review above, so its two bugs are still open.

### Bugs

All were seen in the built page, in Chromium's emulation of a phone, starting with nothing saved.

**1. On a phone that's held sideways, the page gets stuck on the lot, with no button in reach.**

- *Input.* Open the page at 844 by 390. The buttons are below the screen, so flick the title upward
  to get to them. The page stops 96 pixels down, where the lot fills the screen. Swipe up or down.
- *Right answer.* The page can still be scrolled, to *Shove the car*, *Honk*, the bench and the
  puzzles, or back to the top. TICKET.md asks that the buttons fit on a phone.
- *What it did.* It never scrolled again. A swipe only moves the car or a cone, even one that starts
  in the margin, 2 pixels from the screen's edge. Two fingers don't scroll it, and a reload comes
  back to the same place. The way out is to turn the phone upright. It's the same at 667 by 375,
  800 by 360 and 915 by 412.
- *Also.* Slow drags of the title got no further than 64 pixels down, where no button under the lot
  shows yet.

**2. Honk does nothing while another finger is driving the car.**

- *Input.* At 390 by 844, in free play, drag the car with one finger and keep it down. Tap *Honk*
  with another.
- *Right answer.* It honks, and "Beep!" shows. TICKET.md and README.md say that the horn works at
  any time, and the lot takes several fingers at once. A phone has no H key to fall back on.
- *What it did.* No "Beep!", then or once the first finger had lifted. The same tap by itself honks.
  It's the same with the first finger on a cone, so case 2's held Pip can't be honked at by touch.

**3. Tapping a cone while a finger is on Heaviness gives that cone the other's heaviness.**

- *Input.* At 390 by 844, scroll to the bench, with Pip on it. Slide Heaviness from 200 g to 90 g,
  and keep the finger down. Tap Bumble in the lot with another finger. Move the first finger one
  pixel to the left, and lift it.
- *Right answer.* Only Pip changes, and Bumble keeps its 280 g. The drag was Pip's. The same tap
  during a drag of the gray weight ends that drag, and leaves the tapped cone alone.
- *What it did.* Pip was saved at 90 g, and Bumble at 80 g. Undo brings Bumble back, if the player
  notices before leaving the page.

### For the owner to decide

- **Should a swipe that scrolls the page leave a slider alone?** At 390 by 844, an upward swipe that
  began on the Aim slider scrolled the page, and also turned the aim from "Right" to "Left, 22°
  back". A shot has no Undo. One that began on Heaviness saved Pip at 20 g. That's how Chromium's
  sliders behave, but they lie where a thumb scrolls, since the lot and most of the bench don't.
- **Should the arrow's knob follow the pointer once the arrow has been cut short?** In the first
  shot, drag the knob to 186 mm right of the car: the power is 2, with the knob under the pointer.
  Start over, aim Left, and drag the knob to that same place: the power stays 10, and the knob lands
  264 mm beyond the pointer.
- **Can play after a run win a dare that the set-up met?** Run a shot that starts with six cones
  down. Afterwards stand two of them up, and lay them down again. There's no Strike. README.md rules
  that out for the run, but says that the lot is then played with "as in free play".
- **Should "Set up a shot" call a run off when it's already the chosen mode?** It does, though it
  shows as pressed, and README.md doesn't list it among the things that do.

### What was tried

- *Several fingers.* Three that held the car and two cones, and let go outside the lot. Two cones
  dropped on one place in a set-up. Two fingers on the bench, and one there with one in the lot. A
  result that arrived while a finger was on the weight.
- *The bench.* Walking the weight along the walls of 608 designs with the arrow keys, where it never
  went 5 mm further than its step. The sway times of 20,000 designs, from 0.08 seconds to "over 10".
  The eight round bases nearest to a wheel, of about 34,000, which all had alternating marks and
  settled within 41 seconds. 150 steps of Undo and Redo.
- *The page.* Going away and Back with the saved cones and stars changed in between. An arrow key
  that's let go after its button was disabled. Caps Lock with H and Ctrl+Z. A puzzle's result in dark
  mode, and at 320 to 930 pixels with no sideways scroll.
- No real phone or other browser was tried, and nobody listened.
