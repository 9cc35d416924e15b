<svg xmlns="http://www.w3.org/2000/svg" viewBox="0 0 32 32">
  <g transform="rotate(18 16 21)">
    <path d="M 8 21 L 14 2 Q 16 0 18 2 L 24 21 Z" fill="#ff6b1a"/>
    <path d="M 9.9 15 L 11.8 9 H 20.2 L 22.1 15 Z" fill="#fffaf0"/>
    <path d="M 6 21 A 10 10 0 0 0 26 21 Z" fill="#c8501f"/>
  </g>
</svg>
