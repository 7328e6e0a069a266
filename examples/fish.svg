<svg xmlns="http://www.w3.org/2000/svg" viewBox="0 0 100 100">
  <title>A fish in a bowl</title>
  <style>.ink { fill: none; stroke: navy } .sketch { display: none }</style>
  <defs>
    <path id="fin" d="M0 0q6-14 20-12L16.7 4.5"/>
  </defs>
  <g class="sketch"><text x="5" y="8">Bigger fins?</text></g>
  <g class="ink" transform="translate(50 50)">
    <circle r="48"/>
    <path d="M-48 0h12C-24-24 8-24 22 0l14 13a24 24 0 0 1 0-26L22 0C8 24-24 24-36 0"/>
    <path d="M-20.8-15.1q12 15.1 0 30.2M-14.8 0H22"/>
    <ellipse cx="-26" cy="-2" rx="2" ry="2.5"/>
    <use href="#fin" x="-8" y="-18"/>
    <use href="#fin" x="-8" y="-18" transform="scale(1 -1)"/>
  </g>
</svg>
