// The car is drawn as a pile of slices. Each is turned to the car's heading and squashed as the
// ground is, which makes it look solid from any side.
import ./car { Car }
import ./ground

const slice_thickness = 2

view Slice(level: Int, children: view()) {
  <g transform="translate(0 {-level * slice_thickness}) scale(1 {ground.squash})">
    <g class="turning">children()</g>
  </g>
}

pub view CarView(car: Car) {
  <g
    class="car"
    transform="translate({ground.to_picture(car.spot).svg()})"
    style.--heading="{car.heading.to_degrees().round_to(1)}deg"
  >
    <Slice level={0}>
      <rect class="shadow" x="-118" y="-68" width="236" height="136" rx="50"/>
    </Slice>
    for level in 0..27 {
      <Slice level={level}>
        if level < 22 { <Wheels level={level}/> }
        if level >= 8 { <Bodywork level={level}/> }
      </Slice>
    }
    for level in 27..47 { <Slice level={level}><Cabin rise={level - 27}/></Slice> }
  </g>
}

// Each slice of a wheel is a chord of its circle.
view Wheels(level: Int) {
  live height = F64((level - 11) * slice_thickness)
  live tire = (22.5 * 22.5 - @height * @height).sqrt()
  live cap = max(11.0 * 11.0 - @height * @height, 0.0).sqrt()

  for x in [-62, 62] {
    <rect class="tire" x={F64(x) - @tire} y="-62" width={@tire * 2.0} height="124" rx="4"/>
    if @cap > 0.0 {
      <rect class="hubcap" x={F64(x) - @cap} y="-64" width={@cap * 2.0} height="128"/>
    }
  }
}

view Bodywork(level: Int) {
  if level <= 11 {
    <rect class="bumper" x="-114" y="-44" width="228" height="88" rx="26"/>
  }
  if level < 26 {
    <rect class="side" x="-106" y="-52" width="212" height="104" rx="34"/>
  } else {
    <rect class="top" x="-105" y="-51" width="210" height="102" rx="34"/>
    <path class="stripes" d="M -104 -11 H 104 M -104 11 H 104"/>
  }
  if 16 <= level <= 20 {
    <path class="headlights" d="M 97 -36 l 5 12 M 97 36 l 5 -12"/>
    <path class="taillights" d="M -98 -36 l -5 12 M -98 36 l -5 -12"/>
  }
}

// The windshield slopes back more than the rear window does.
view Cabin(rise: Int) {
  live back = -70 + rise
  live front = 48 - rise * 3 / 2
  live half = 45 - rise / 2

  <rect
    class={if rise < 16 { "glass" } else if rise < 19 { "side" } else { "top" }}
    x={@back}
    y={-@half}
    width={@front - @back}
    height={@half * 2}
    rx="16"
  />
  if rise < 16 {
    <path class="pillars" d="M -20 {-@half} h 10 M -20 {@half} h 10"/>
  } else if rise == 19 {
    <path class="stripes" d="M {@back} -11 H {@front} M {@back} 11 H {@front}"/>
  }
}
