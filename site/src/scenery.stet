// The parts of the lot's picture that never change.
import ./ground { horizon, picture_height, width }

pub view Scenery() {
  <rect class="sky" width={width} height={horizon}/>
  <circle class="sun" cx="1370" cy="52" r="74"/>
  <Cloud x={720} y={74}/>
  <Cloud x={1130} y={88}/>
  <Cloud x={290} y={84}/>
  <path class="hills" d="M 0 150 Q 200 70 430 140 T 900 130 T 1500 120 V {horizon} H 0 Z"/>
  for i in 0..17 {
    <circle class="hedge" cx={i * 94} cy={208 + i * 7 % 3 * 9} r="62"/>
  }
  <Sign/>
  <rect class="asphalt" y={horizon} width={width} height={picture_height - horizon}/>
  <rect class="curb" y={horizon - 12.0} width={width} height="26"/>
  <path class="curb-paint" d="M 0 {horizon + 1.0} H {width}"/>
  <Paintwork/>
}

view Cloud(x: Int, y: Int) {
  <path class="cloud" d="M {x} {y} a 22 22 0 0 1 22 -26 a 32 32 0 0 1 60 -4 a 24 24 0 0 1 38 30 z"/>
}

view Sign() {
  <g transform="translate(190 70)">
    <rect class="post" x="-5" width="10" height="160"/>
    <rect class="sign" x="-40" y="-36" width="80" height="80" rx="14"/>
    <path class="sign-letter" d="M -12 26 v -44 h 14 a 13 13 0 0 1 0 27 h -14"/>
  </g>
}

view Paintwork() {
  for i in 0..7 {
    x = 90 + i * 220
    <path class="bay" d="M {x} {horizon + 36.0} v 150 M {x} {picture_height} v -150"/>
  }
  <path class="lane" d="M 30 584 H {width}"/>
  <g class="drain" transform="translate(300 700)">
    <ellipse rx="52" ry="28"/>
    <path d="M -30 -11 h 60 M -38 0 h 76 M -30 11 h 60"/>
  </g>
}
