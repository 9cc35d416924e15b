// The controls for the car's aim and power, and what a puzzle shows in their place.
import icons { Icon }
import ./play
import ./puzzles { Puzzle }
import ./setup
import ./shot { Aim, full_power }
import ./slider_view { Slider }

// Back is away from the player.
fn aim_name(aim: Aim) -> Text {
  way = if aim > 0 { "back" } else { "forward" }
  match aim.abs() {
    0 => "Right"
    1..=89 => "Right, {aim.abs()}° {way}"
    90 => "Straight {way}"
    91..=179 => "Left, {180 - aim.abs()}° {way}"
    else => "Left"
  }
}

fn start_over() {
  setup.start_over()
  play.set_up()
}

pub view ShotSettings() {
  live aim = setup.shot.aim
  live power = setup.shot.power

  <div class="shot">
    <div class="aim">
      <label for="aim">"Aim"</label>
      <Turn by={-1} label="Turn 1° clockwise"><Icon name={icons.rotate_cw}/></Turn>
      <Slider
        id="aim"
        min="-179"
        max="180"
        aria-valuetext={aim_name(@aim)}
        setting={@aim}
        on.slide={setup.set_aim(value)}
      />
      <Turn by={1} label="Turn 1° counterclockwise"><Icon name={icons.rotate_ccw}/></Turn>
      <output>{aim_name(@aim)}</output>
    </div>
    <div class="power">
      <label for="power">"Power"</label>
      <Slider
        id="power"
        min="1"
        max={full_power}
        setting={@power}
        on.slide={setup.set_power(value)}
      />
      <output>"{@power}"</output>
    </div>
    <button class="small" on.click={start_over()}>"Start over"</button>
  </div>
}

pub view PuzzleGoal(puzzle: Puzzle) {
  <div class="shot">
    <p class="goal"><b>"{puzzle.title}: "</b>{puzzle.task()}</p>
    <small class="muted">"{aim_name(setup.shot.aim)}, at power {setup.shot.power}"</small>
  </div>
}

// A finger can't find one degree on the slider.
view Turn(by: Int, label: Str, children: view()) {
  <button
    class="small icon"
    aria-label={label}
    data-tip={label}
    on.click={setup.set_aim(setup.shot.aim + by)}
  >
    children()
  </button>
}
