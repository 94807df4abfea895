<svg xmlns='http://www.w3.org/2000/svg' width='1022' height='738' viewBox='0 0 1022 738'>
<title>Fjord crossing, twelve pontoons</title>
<style>
  text { font: 12px Helvetica, Arial, sans-serif; fill: #1d3342 }
  .title { font-size: 24px; font-weight: bold }
  .summary { font-size: 14px; fill: #46606f }
  .warning { font-weight: bold; fill: #c02535 }
  .caption { text-anchor: middle; font-size: 11px }
  .copies { text-anchor: middle; font-size: 18px; font-weight: bold; fill: #4b4fa6 }
  .sky { fill: #fcfaf5 }
  .water { fill: #e0f0f6 }
  .deck { fill: #ece6d8 }
  .pontoon { fill: #ded5c0; stroke: #bfb398 }
  .fold { fill: #4b4fa6; fill-opacity: 0.05; stroke: #4b4fa6; stroke-width: 1.5; stroke-dasharray: 7 5 }
  .link { fill: none; stroke: #1d3342; stroke-width: 1.5; stroke-linejoin: round }
  .cause { stroke: #1268c4; stroke-width: 3 }
  .junction text, .component text { text-anchor: middle; font-size: 15px; font-weight: bold }
  .speed circle { fill: #1d3342 }
  .force circle { fill: #fff; stroke: #1d3342; stroke-width: 2 }
  .conflict circle { fill: #c02535 }
  .conflict .halo { fill-opacity: 0.12; stroke: #c02535; stroke-width: 2 }
  .plain rect { fill: #fff; stroke: #7b909c; stroke-width: 1.5 }
  .independent rect { fill: #147d6b }
  .dependent rect { fill: #ffe2a3; stroke: #a86a00; stroke-width: 2; stroke-dasharray: 4 3 }
  .speed text, .conflict text, .independent text { fill: #fff }
</style>
<rect class='sky' width='1022' height='738'/>
<path class='water' d='M0,328 q12,-6 24,0 t24,0 q12,-6 24,0 t24,0 q12,-6 24,0 t24,0 q12,-6 24,0 t24,0 q12,-6 24,0 t24,0 q12,-6 24,0 t24,0 q12,-6 24,0 t24,0 q12,-6 24,0 t24,0 q12,-6 24,0 t24,0 q12,-6 24,0 t24,0 q12,-6 24,0 t24,0 q12,-6 24,0 t24,0 q12,-6 24,0 t24,0 q12,-6 24,0 t24,0 q12,-6 24,0 t24,0 q12,-6 24,0 t24,0 q12,-6 24,0 t24,0 q12,-6 24,0 t24,0 q12,-6 24,0 t24,0 q12,-6 24,0 t24,0 q12,-6 24,0 t24,0 q12,-6 24,0 t24,0 V634 H0 z'/>
<rect class='deck' y='290' width='1022' height='24'/>
<text class='title' x='36' y='48'>Fjord crossing, twelve pontoons</text>
<text class='summary' x='36' y='73'>37 independent energy stores, 0 dependent, 0 conflicts</text>
<g transform='translate(36 302)'>
<rect class='fold' x='391' y='-178' width='336' height='494' rx='14'/>
<text class='copies' x='559' y='-187'>× 10</text>
<path class='pontoon' d='M52,-27 h100 v50 q0,22 -22,22 h-56 q-22,0 -22,-22 z'/>
<path class='pontoon' d='M438,-21 h88 v38 q0,22 -22,22 h-44 q-22,0 -22,-22 z'/>
<path class='pontoon' d='M791,-27 h100 v50 q0,22 -22,22 h-56 q-22,0 -22,-22 z'/>
<g class='junction speed'><circle cx='102' cy='0' r='21'/><text x='102' y='5'>1</text></g>
<g class='component independent'><rect x='19' y='-123' width='30' height='30' rx='7'/><text x='34' y='-103'>I</text></g>
<text class='caption' x='34' y='-144'>p1</text>
<text class='caption' x='34' y='-131'>1200 t</text>
<g class='component independent'><rect x='87' y='-123' width='30' height='30' rx='7'/><text x='102' y='-103'>C</text></g>
<text class='caption' x='102' y='-144'>float1</text>
<text class='caption' x='102' y='-131'>6 MN/m</text>
<g class='component independent'><rect x='161' y='-123' width='30' height='30' rx='7'/><text x='176' y='-103'>C</text></g>
<text class='caption' x='176' y='-144'>west_ramp</text>
<text class='caption' x='176' y='-131'>90 MN/m</text>
<g class='component plain'><rect x='47' y='93' width='30' height='30' rx='7'/><text x='62' y='113'>R</text></g>
<text class='caption' x='62' y='139'>drag1</text>
<text class='caption' x='62' y='152'>300 kN·s/m</text>
<g class='component plain'><rect x='127' y='93' width='30' height='30' rx='7'/><text x='142' y='113'>Se</text></g>
<text class='caption' x='142' y='139'>wave1</text>
<text class='caption' x='142' y='152'>800 kN</text>
<g class='junction force'><circle cx='292' cy='0' r='15'/><text x='292' y='5'>0</text></g>
<g class='junction speed'><circle cx='292' cy='138' r='15'/><text x='292' y='143'>1</text></g>
<g class='component independent'><rect x='236' y='231' width='30' height='30' rx='7'/><text x='251' y='251'>C</text></g>
<text class='caption' x='251' y='277'>deck1</text>
<text class='caption' x='251' y='290'>40 MN/m</text>
<g class='component plain'><rect x='318' y='231' width='30' height='30' rx='7'/><text x='333' y='251'>R</text></g>
<text class='caption' x='333' y='277'>loss1</text>
<text class='caption' x='333' y='290'>100 kN·s/m</text>
<g class='junction speed'><circle cx='482' cy='0' r='15'/><text x='482' y='5'>1</text></g>
<g class='component independent'><rect x='432' y='-123' width='30' height='30' rx='7'/><text x='447' y='-103'>I</text></g>
<text class='caption' x='447' y='-157'>p2</text>
<text class='caption' x='447' y='-144'>… p11</text>
<text class='caption' x='447' y='-131'>1200 t</text>
<g class='component independent'><rect x='503' y='-123' width='30' height='30' rx='7'/><text x='518' y='-103'>C</text></g>
<text class='caption' x='518' y='-157'>float2</text>
<text class='caption' x='518' y='-144'>… float11</text>
<text class='caption' x='518' y='-131'>6 MN/m</text>
<g class='component plain'><rect x='426' y='93' width='30' height='30' rx='7'/><text x='441' y='113'>R</text></g>
<text class='caption' x='441' y='139'>drag2</text>
<text class='caption' x='441' y='152'>… drag11</text>
<text class='caption' x='441' y='165'>300 kN·s/m</text>
<g class='component plain'><rect x='508' y='93' width='30' height='30' rx='7'/><text x='523' y='113'>Se</text></g>
<text class='caption' x='523' y='139'>wave2</text>
<text class='caption' x='523' y='152'>… wave11</text>
<text class='caption' x='523' y='165'>800 kN</text>
<g class='junction force'><circle cx='636' cy='0' r='15'/><text x='636' y='5'>0</text></g>
<g class='junction speed'><circle cx='636' cy='138' r='15'/><text x='636' y='143'>1</text></g>
<g class='component independent'><rect x='580' y='231' width='30' height='30' rx='7'/><text x='595' y='251'>C</text></g>
<text class='caption' x='595' y='277'>deck2</text>
<text class='caption' x='595' y='290'>… deck11</text>
<text class='caption' x='595' y='303'>40 MN/m</text>
<g class='component plain'><rect x='662' y='231' width='30' height='30' rx='7'/><text x='677' y='251'>R</text></g>
<text class='caption' x='677' y='277'>loss2</text>
<text class='caption' x='677' y='290'>… loss11</text>
<text class='caption' x='677' y='303'>100 kN·s/m</text>
<g class='junction speed'><circle cx='841' cy='0' r='21'/><text x='841' y='5'>1</text></g>
<g class='component independent'><rect x='758' y='-123' width='30' height='30' rx='7'/><text x='773' y='-103'>I</text></g>
<text class='caption' x='773' y='-144'>p12</text>
<text class='caption' x='773' y='-131'>1200 t</text>
<g class='component independent'><rect x='826' y='-123' width='30' height='30' rx='7'/><text x='841' y='-103'>C</text></g>
<text class='caption' x='841' y='-144'>float12</text>
<text class='caption' x='841' y='-131'>6 MN/m</text>
<g class='component independent'><rect x='897' y='-123' width='30' height='30' rx='7'/><text x='912' y='-103'>C</text></g>
<text class='caption' x='912' y='-144'>east_ramp</text>
<text class='caption' x='912' y='-131'>90 MN/m</text>
<g class='component plain'><rect x='786' y='93' width='30' height='30' rx='7'/><text x='801' y='113'>R</text></g>
<text class='caption' x='801' y='139'>drag12</text>
<text class='caption' x='801' y='152'>300 kN·s/m</text>
<g class='component plain'><rect x='866' y='93' width='30' height='30' rx='7'/><text x='881' y='113'>Se</text></g>
<text class='caption' x='881' y='139'>wave12</text>
<text class='caption' x='881' y='152'>800 kN</text>
<path class='link' d='M82,-21 L34,-85 L46.8,-79.6'/><path class='cause' d='M39.6,-89.2 L28.4,-80.8'/>
<path class='link' d='M102,-29 L102,-85 L109,-73'/><path class='cause' d='M109,-29 L95,-29'/>
<path class='link' d='M122,-21 L176,-85 L162.9,-80.3'/><path class='cause' d='M116.6,-25.5 L127.4,-16.5'/>
<path class='link' d='M92,27 L62,85 L61.3,71.1'/><path class='cause' d='M85.8,23.8 L98.2,30.2'/>
<path class='link' d='M142,85 L112,27 L123.7,34.4'/><path class='cause' d='M118.2,23.8 L105.8,30.2'/>
<path class='link' d='M131,0 L269,0 L257,-7'/><path class='cause' d='M131,-7 L131,7'/>
<path class='link' d='M292,23 L292,115 L299,103'/><path class='cause' d='M299,23 L285,23'/>
<path class='link' d='M315,0 L459,0 L447,-7'/><path class='cause' d='M459,-7 L459,7'/>
<path class='link' d='M282,158 L251,223 L249.8,209.2'/><path class='cause' d='M275.7,155 L288.3,161'/>
<path class='link' d='M302,158 L333,223 L334.2,209.2'/><path class='cause' d='M308.3,155 L295.7,161'/>
<path class='link' d='M472,-20 L447,-85 L457.8,-76.3'/><path class='cause' d='M453.5,-87.5 L440.5,-82.5'/>
<path class='link' d='M492,-20 L518,-85 L507,-76.5'/><path class='cause' d='M485.5,-22.6 L498.5,-17.4'/>
<path class='link' d='M472,20 L441,85 L439.8,71.2'/><path class='cause' d='M465.7,17 L478.3,23'/>
<path class='link' d='M523,85 L492,20 L503.5,27.8'/><path class='cause' d='M498.3,17 L485.7,23'/>
<path class='link' d='M505,0 L613,0 L601,-7'/><path class='cause' d='M505,-7 L505,7'/>
<path class='link' d='M636,23 L636,115 L643,103'/><path class='cause' d='M643,23 L629,23'/>
<path class='link' d='M659,0 L812,0 L800,-7'/><path class='cause' d='M812,-7 L812,7'/>
<path class='link' d='M626,158 L595,223 L593.8,209.2'/><path class='cause' d='M619.7,155 L632.3,161'/>
<path class='link' d='M646,158 L677,223 L678.2,209.2'/><path class='cause' d='M652.3,155 L639.7,161'/>
<path class='link' d='M821,-21 L773,-85 L785.8,-79.6'/><path class='cause' d='M778.6,-89.2 L767.4,-80.8'/>
<path class='link' d='M841,-29 L841,-85 L848,-73'/><path class='cause' d='M848,-29 L834,-29'/>
<path class='link' d='M861,-21 L912,-85 L899,-80'/><path class='cause' d='M855.5,-25.4 L866.5,-16.6'/>
<path class='link' d='M831,27 L801,85 L800.3,71.1'/><path class='cause' d='M824.8,23.8 L837.2,30.2'/>
<path class='link' d='M881,85 L851,27 L862.7,34.4'/><path class='cause' d='M857.2,23.8 L844.8,30.2'/>
</g>
<g class='legend'>
<g class='junction speed'><circle cx='51' cy='666' r='15'/><text x='51' y='671'>1</text></g>
<g class='junction force'><circle cx='51' cy='706' r='15'/><text x='51' y='711'>0</text></g>
<g class='component independent'><rect x='206' y='651' width='30' height='30' rx='7'/><text x='221' y='671'>I</text></g>
<g class='component dependent'><rect x='206' y='691' width='30' height='30' rx='7'/><text x='221' y='711'>I</text></g>
<path class='link' d='M367,666 L405,666 L393,659'/><path class='cause' d='M405,659 L405,673'/>
<text class='meaning' x='75' y='670'>shares one speed</text>
<text class='meaning' x='75' y='710'>shares one force</text>
<text class='meaning' x='245' y='670'>independent store</text>
<text class='meaning' x='245' y='710'>dependent store</text>
<text class='meaning' x='415' y='670'>the barred end sets the speed, and the other end sets the force</text>
<text class='meaning' x='415' y='710'>I mass · C spring · R damper · Se wave · Sf motion or strut</text>
</g>
</svg>
