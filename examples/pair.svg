<svg xmlns='http://www.w3.org/2000/svg' width='872' height='600' viewBox='0 0 872 600'>
<title>Two pontoons</title>
<style>
  text { font: 12px Helvetica, Arial, sans-serif; fill: #1d3342 }
  .title { font-size: 24px; font-weight: bold }
  .summary { font-size: 14px; fill: #46606f }
  .warning { font-weight: bold; fill: #c02535 }
  .caption { text-anchor: middle; font-size: 11px }
  .copies { text-anchor: middle; font-size: 18px; font-weight: bold; fill: #4b4fa6 }
  .sky { fill: #fcfaf5 }
  .water { fill: #e0f0f6 }
  .deck { fill: #ece6d8 }
  .pontoon { fill: #ded5c0; stroke: #bfb398 }
  .fold { fill: #4b4fa6; fill-opacity: 0.05; stroke: #4b4fa6; stroke-width: 1.5; stroke-dasharray: 7 5 }
  .link { fill: none; stroke: #1d3342; stroke-width: 1.5; stroke-linejoin: round }
  .cause { stroke: #1268c4; stroke-width: 3 }
  .junction text, .component text { text-anchor: middle; font-size: 15px; font-weight: bold }
  .speed circle { fill: #1d3342 }
  .force circle { fill: #fff; stroke: #1d3342; stroke-width: 2 }
  .conflict circle { fill: #c02535 }
  .conflict .halo { fill-opacity: 0.12; stroke: #c02535; stroke-width: 2 }
  .plain rect { fill: #fff; stroke: #7b909c; stroke-width: 1.5 }
  .independent rect { fill: #147d6b }
  .dependent rect { fill: #ffe2a3; stroke: #a86a00; stroke-width: 2; stroke-dasharray: 4 3 }
  .speed text, .conflict text, .independent text { fill: #fff }
</style>
<rect class='sky' width='872' height='600'/>
<path class='water' d='M0,328 q12,-6 24,0 t24,0 q12,-6 24,0 t24,0 q12,-6 24,0 t24,0 q12,-6 24,0 t24,0 q12,-6 24,0 t24,0 q12,-6 24,0 t24,0 q12,-6 24,0 t24,0 q12,-6 24,0 t24,0 q12,-6 24,0 t24,0 q12,-6 24,0 t24,0 q12,-6 24,0 t24,0 q12,-6 24,0 t24,0 q12,-6 24,0 t24,0 q12,-6 24,0 t24,0 q12,-6 24,0 t24,0 q12,-6 24,0 t24,0 q12,-6 24,0 t24,0 q12,-6 24,0 t24,0 q12,-6 24,0 t24,0 V496 H0 z'/>
<rect class='deck' y='290' width='872' height='24'/>
<text class='title' x='36' y='48'>Two pontoons</text>
<text class='summary' x='36' y='73'>3 independent energy stores, 0 dependent, 0 conflicts</text>
<g transform='translate(260 302)'>
<path class='pontoon' d='M12,-21 h88 v38 q0,22 -22,22 h-44 q-22,0 -22,-22 z'/>
<path class='pontoon' d='M252,-21 h88 v38 q0,22 -22,22 h-44 q-22,0 -22,-22 z'/>
<g class='junction speed'><circle cx='56' cy='0' r='15'/><text x='56' y='5'>1</text></g>
<g class='component independent'><rect x='41' y='-123' width='30' height='30' rx='7'/><text x='56' y='-103'>I</text></g>
<text class='caption' x='56' y='-144'>west</text>
<text class='caption' x='56' y='-131'>1200 t</text>
<g class='component plain'><rect x='41' y='93' width='30' height='30' rx='7'/><text x='56' y='113'>Se</text></g>
<text class='caption' x='56' y='139'>swell</text>
<text class='caption' x='56' y='152'>800 kN</text>
<g class='junction force'><circle cx='168' cy='0' r='15'/><text x='168' y='5'>0</text></g>
<g class='component independent'><rect x='153' y='-123' width='30' height='30' rx='7'/><text x='168' y='-103'>C</text></g>
<text class='caption' x='168' y='-144'>deck</text>
<text class='caption' x='168' y='-131'>40 MN/m</text>
<g class='junction speed'><circle cx='296' cy='0' r='15'/><text x='296' y='5'>1</text></g>
<g class='component independent'><rect x='281' y='-123' width='30' height='30' rx='7'/><text x='296' y='-103'>I</text></g>
<text class='caption' x='296' y='-144'>east</text>
<text class='caption' x='296' y='-131'>1200 t</text>
<g class='component plain'><rect x='281' y='93' width='30' height='30' rx='7'/><text x='296' y='113'>R</text></g>
<text class='caption' x='296' y='139'>drag</text>
<text class='caption' x='296' y='152'>300 kN·s/m</text>
<path class='link' d='M56,-23 L56,-85 L63,-73'/><path class='cause' d='M63,-85 L49,-85'/>
<path class='link' d='M56,85 L56,23 L63,35'/><path class='cause' d='M63,23 L49,23'/>
<path class='link' d='M79,0 L145,0 L133,-7'/><path class='cause' d='M79,-7 L79,7'/>
<path class='link' d='M168,-23 L168,-85 L175,-73'/><path class='cause' d='M175,-23 L161,-23'/>
<path class='link' d='M191,0 L273,0 L261,-7'/><path class='cause' d='M273,-7 L273,7'/>
<path class='link' d='M296,-23 L296,-85 L303,-73'/><path class='cause' d='M303,-85 L289,-85'/>
<path class='link' d='M296,23 L296,85 L303,73'/><path class='cause' d='M303,23 L289,23'/>
</g>
<g class='legend'>
<g class='junction speed'><circle cx='51' cy='528' r='15'/><text x='51' y='533'>1</text></g>
<g class='junction force'><circle cx='51' cy='568' r='15'/><text x='51' y='573'>0</text></g>
<g class='component independent'><rect x='206' y='513' width='30' height='30' rx='7'/><text x='221' y='533'>I</text></g>
<g class='component dependent'><rect x='206' y='553' width='30' height='30' rx='7'/><text x='221' y='573'>I</text></g>
<path class='link' d='M367,528 L405,528 L393,521'/><path class='cause' d='M405,521 L405,535'/>
<text class='meaning' x='75' y='532'>shares one speed</text>
<text class='meaning' x='75' y='572'>shares one force</text>
<text class='meaning' x='245' y='532'>independent store</text>
<text class='meaning' x='245' y='572'>dependent store</text>
<text class='meaning' x='415' y='532'>the barred end sets the speed, and the other end sets the force</text>
<text class='meaning' x='415' y='572'>I mass · C spring · R damper · Se wave · Sf motion or strut</text>
</g>
</svg>
