<svg xmlns='http://www.w3.org/2000/svg' width='872' height='945' viewBox='0 0 872 945'>
<title>Floating bridge</title>
<style>
  text { font: 12px Helvetica, Arial, sans-serif; fill: #1d3342 }
  .title { font-size: 24px; font-weight: bold }
  .summary { font-size: 14px; fill: #46606f }
  .warning { font-weight: bold; fill: #c02535 }
  .caption { text-anchor: middle; font-size: 11px }
  .copies { text-anchor: middle; font-size: 18px; font-weight: bold; fill: #4b4fa6 }
  .sky { fill: #fcfaf5 }
  .water { fill: #e0f0f6 }
  .deck { fill: #ece6d8 }
  .pontoon { fill: #ded5c0; stroke: #bfb398 }
  .fold { fill: #4b4fa6; fill-opacity: 0.05; stroke: #4b4fa6; stroke-width: 1.5; stroke-dasharray: 7 5 }
  .link { fill: none; stroke: #1d3342; stroke-width: 1.5; stroke-linejoin: round }
  .cause { stroke: #1268c4; stroke-width: 3 }
  .junction text, .component text { text-anchor: middle; font-size: 15px; font-weight: bold }
  .speed circle { fill: #1d3342 }
  .force circle { fill: #fff; stroke: #1d3342; stroke-width: 2 }
  .conflict circle { fill: #c02535 }
  .conflict .halo { fill-opacity: 0.12; stroke: #c02535; stroke-width: 2 }
  .plain rect { fill: #fff; stroke: #7b909c; stroke-width: 1.5 }
  .independent rect { fill: #147d6b }
  .dependent rect { fill: #ffe2a3; stroke: #a86a00; stroke-width: 2; stroke-dasharray: 4 3 }
  .speed text, .conflict text, .independent text { fill: #fff }
</style>
<rect class='sky' width='872' height='945'/>
<path class='water' d='M0,328 q12,-6 24,0 t24,0 q12,-6 24,0 t24,0 q12,-6 24,0 t24,0 q12,-6 24,0 t24,0 q12,-6 24,0 t24,0 q12,-6 24,0 t24,0 q12,-6 24,0 t24,0 q12,-6 24,0 t24,0 q12,-6 24,0 t24,0 q12,-6 24,0 t24,0 q12,-6 24,0 t24,0 q12,-6 24,0 t24,0 q12,-6 24,0 t24,0 q12,-6 24,0 t24,0 q12,-6 24,0 t24,0 q12,-6 24,0 t24,0 q12,-6 24,0 t24,0 q12,-6 24,0 t24,0 q12,-6 24,0 t24,0 V801 H0 z'/>
<rect class='deck' y='290' width='872' height='24'/>
<text class='title' x='36' y='48'>Floating bridge</text>
<text class='summary' x='36' y='73'>14 independent energy stores, 0 dependent, 0 conflicts</text>
<g transform='translate(38 302)'>
<rect class='fold' x='419' y='-178' width='242' height='661' rx='14'/>
<text class='copies' x='540' y='-187'>× 3</text>
<text class='link-copies' x='391' y='206' style='text-anchor: middle; font-size: 14px; font-weight: bold; fill: #4b4fa6'>× 3</text>
<path class='pontoon' d='M136,-21 h88 v38 q0,22 -22,22 h-44 q-22,0 -22,-22 z'/>
<path class='pontoon' d='M435,-21 h88 v38 q0,22 -22,22 h-44 q-22,0 -22,-22 z'/>
<path class='pontoon' d='M685,-21 h88 v38 q0,22 -22,22 h-44 q-22,0 -22,-22 z'/>
<g class='junction speed'><circle cx='180' cy='0' r='15'/><text x='180' y='5'>1</text></g>
<g class='component independent'><rect x='165' y='-123' width='30' height='30' rx='7'/><text x='180' y='-103'>I</text></g>
<text class='caption' x='180' y='-144'>p1</text>
<text class='caption' x='180' y='-131'>1200 t</text>
<g class='junction force'><circle cx='190' cy='305' r='15'/><text x='190' y='310'>0</text></g>
<g class='component independent'><rect x='175' y='398' width='30' height='30' rx='7'/><text x='190' y='418'>C</text></g>
<text class='caption' x='190' y='444'>float1</text>
<text class='caption' x='190' y='457'>6 MN/m</text>
<g class='junction force'><circle cx='302' cy='0' r='15'/><text x='302' y='5'>0</text></g>
<g class='component independent'><rect x='287' y='-123' width='30' height='30' rx='7'/><text x='302' y='-103'>C</text></g>
<text class='caption' x='302' y='-144'>deck2</text>
<text class='caption' x='302' y='-131'>40 MN/m</text>
<g class='junction speed'><circle cx='479' cy='0' r='15'/><text x='479' y='5'>1</text></g>
<g class='component independent'><rect x='464' y='-123' width='30' height='30' rx='7'/><text x='479' y='-103'>I</text></g>
<text class='caption' x='479' y='-157'>p2</text>
<text class='caption' x='479' y='-144'>… p4</text>
<text class='caption' x='479' y='-131'>1200 t</text>
<g class='junction force'><circle cx='489' cy='305' r='15'/><text x='489' y='310'>0</text></g>
<g class='component independent'><rect x='474' y='398' width='30' height='30' rx='7'/><text x='489' y='418'>C</text></g>
<text class='caption' x='489' y='444'>float2</text>
<text class='caption' x='489' y='457'>… float4</text>
<text class='caption' x='489' y='470'>6 MN/m</text>
<g class='junction force'><circle cx='601' cy='0' r='15'/><text x='601' y='5'>0</text></g>
<g class='component independent'><rect x='586' y='-123' width='30' height='30' rx='7'/><text x='601' y='-103'>C</text></g>
<text class='caption' x='601' y='-157'>deck3</text>
<text class='caption' x='601' y='-144'>… deck5</text>
<text class='caption' x='601' y='-131'>40 MN/m</text>
<g class='junction speed'><circle cx='729' cy='0' r='15'/><text x='729' y='5'>1</text></g>
<g class='component independent'><rect x='714' y='-123' width='30' height='30' rx='7'/><text x='729' y='-103'>I</text></g>
<text class='caption' x='729' y='-144'>p5</text>
<text class='caption' x='729' y='-131'>1200 t</text>
<g class='junction force'><circle cx='739' cy='305' r='15'/><text x='739' y='310'>0</text></g>
<g class='component independent'><rect x='724' y='398' width='30' height='30' rx='7'/><text x='739' y='418'>C</text></g>
<text class='caption' x='739' y='444'>float5</text>
<text class='caption' x='739' y='457'>6 MN/m</text>
<g class='junction speed'><circle cx='62' cy='305' r='21'/><text x='62' y='310'>1</text></g>
<g class='component plain'><rect x='47' y='398' width='30' height='30' rx='7'/><text x='62' y='418'>Sf</text></g>
<text class='caption' x='62' y='444'>swell</text>
<text class='caption' x='62' y='457'>0.4 m/s</text>
<path class='link' d='M180,-23 L180,-85 L187,-73'/><path class='cause' d='M187,-85 L173,-85'/>
<path class='link' d='M180,285 L180,23 L187,35'/><path class='cause' d='M187,23 L173,23'/>
<path class='link' d='M203,0 L279,0 L267,-7'/><path class='cause' d='M203,-7 L203,7'/>
<path class='link' d='M190,328 L190,390 L197,378'/><path class='cause' d='M197,328 L183,328'/>
<path class='link' d='M82,284 L82,246 L200,246 L200,285 L207,273'/><path class='cause' d='M89,284 L75,284'/>
<path class='link' d='M302,-23 L302,-85 L309,-73'/><path class='cause' d='M309,-23 L295,-23'/>
<path class='link' d='M325,0 L456,0 L444,-7'/><path class='cause' d='M456,-7 L456,7'/>
<path class='link' d='M479,-23 L479,-85 L486,-73'/><path class='cause' d='M486,-85 L472,-85'/>
<path class='link' d='M479,285 L479,23 L486,35'/><path class='cause' d='M486,23 L472,23'/>
<path class='link' d='M502,0 L578,0 L566,-7'/><path class='cause' d='M502,-7 L502,7'/>
<path class='link' d='M489,328 L489,390 L496,378'/><path class='cause' d='M496,328 L482,328'/>
<path class='link' d='M62,276 L62,212 L499,212 L499,285 L506,273'/><path class='cause' d='M69,276 L55,276'/>
<path class='link' d='M601,-23 L601,-85 L608,-73'/><path class='cause' d='M608,-23 L594,-23'/>
<path class='link' d='M624,0 L706,0 L694,-7'/><path class='cause' d='M706,-7 L706,7'/>
<path class='link' d='M729,-23 L729,-85 L736,-73'/><path class='cause' d='M736,-85 L722,-85'/>
<path class='link' d='M729,285 L729,23 L736,35'/><path class='cause' d='M736,23 L722,23'/>
<path class='link' d='M739,328 L739,390 L746,378'/><path class='cause' d='M746,328 L732,328'/>
<path class='link' d='M42,284 L42,178 L749,178 L749,285 L756,273'/><path class='cause' d='M49,284 L35,284'/>
<path class='link' d='M62,390 L62,334 L69,346'/><path class='cause' d='M69,390 L55,390'/>
</g>
<g class='legend'>
<g class='junction speed'><circle cx='51' cy='833' r='15'/><text x='51' y='838'>1</text></g>
<g class='junction force'><circle cx='51' cy='873' r='15'/><text x='51' y='878'>0</text></g>
<g class='component independent'><rect x='206' y='818' width='30' height='30' rx='7'/><text x='221' y='838'>I</text></g>
<g class='component dependent'><rect x='206' y='858' width='30' height='30' rx='7'/><text x='221' y='878'>I</text></g>
<path class='link' d='M367,833 L405,833 L393,826'/><path class='cause' d='M405,826 L405,840'/>
<text class='meaning' x='75' y='837'>shares one speed</text>
<text class='meaning' x='75' y='877'>shares one force</text>
<text class='meaning' x='245' y='837'>independent store</text>
<text class='meaning' x='245' y='877'>dependent store</text>
<text class='meaning' x='415' y='837'>the barred end sets the speed, and the other end sets the force</text>
<text class='meaning' x='415' y='877'>I mass · C spring · R damper · Se wave · Sf motion or strut</text>
<text class='link-copies' x='51' y='917' style='text-anchor: middle; font-size: 14px; font-weight: bold; fill: #4b4fa6'>× N</text>
<text class='meaning' x='75' y='917'>on a link: it stands for N links to the same sea, one from each copy in the frame</text>
</g>
</svg>
