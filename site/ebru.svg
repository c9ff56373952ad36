<svg xmlns="http://www.w3.org/2000/svg" width="1200" height="80">
  <!-- Marbled paper: bands of color, stirred by noise. -->
  <filter id="stir" x="0" y="-100" width="1200" height="280" filterUnits="userSpaceOnUse" color-interpolation-filters="sRGB">
    <feTurbulence type="fractalNoise" baseFrequency="0.014 0.024" numOctaves="2" seed="8" stitchTiles="stitch"/>
    <feColorMatrix values="1 0 0 0 0  1 0 0 0 0  1 0 0 0 0  0 0 0 0 1"/>
    <feComponentTransfer>
      <feFuncR type="table" tableValues=".1 .1 .1 .1 .1 .7 .9 .1 .1 .8 .1 .1 .2 .9 .7 .7 .9 .1 .1 .8 .1 .1 .1 .1 .1"/>
      <feFuncG type="table" tableValues=".2 .2 .2 .2 .2 .2 .8 .2 .4 .6 .2 .2 .4 .8 .2 .2 .8 .4 .2 .6 .2 .2 .2 .2 .2"/>
      <feFuncB type="table" tableValues=".3 .3 .3 .3 .3 .1 .7 .3 .4 .3 .3 .3 .5 .7 .1 .1 .7 .4 .3 .3 .3 .3 .3 .3 .3"/>
    </feComponentTransfer>
  </filter>
  <rect width="1200" height="80" filter="url(#stir)"/>
</svg>
