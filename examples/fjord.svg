<svg xmlns='http://www.w3.org/2000/svg' width='951' height='738' viewBox='0 0 951 738'>
<title>Fjord crossing, twelve pontoons</title>
<style>
  text { font: 12px Helvetica, Arial, sans-serif; fill: #1d3342 }
  .title { font-size: 24px; font-weight: bold }
  .summary { font-size: 14px; fill: #46606f }
  .warning { font-weight: bold; fill: #c02535 }
  .caption { text-anchor: middle; font-size: 11px }
  .copies { text-anchor: middle; font-size: 18px; font-weight: bold; fill: #4b4fa6 }
  .sky { fill: #fcfaf5 }
  .water { fill: #e0f0f6 }
  .deck { fill: #ece6d8 }
  .pontoon { fill: #ded5c0; stroke: #bfb398 }
  .fold { fill: #4b4fa6; fill-opacity: 0.05; stroke: #4b4fa6; stroke-width: 1.5; stroke-dasharray: 7 5 }
  .link { fill: none; stroke: #1d3342; stroke-width: 1.5; stroke-linejoin: round }
  .cause { stroke: #1268c4; stroke-width: 3 }
  .junction text, .component text { text-anchor: middle; font-size: 15px; font-weight: bold }
  .speed circle { fill: #1d3342 }
  .force circle { fill: #fff; stroke: #1d3342; stroke-width: 2 }
  .conflict circle { fill: #c02535 }
  .conflict .halo { fill-opacity: 0.12; stroke: #c02535; stroke-width: 2 }
  .plain rect { fill: #fff; stroke: #7b909c; stroke-width: 1.5 }
  .independent rect { fill: #147d6b }
  .dependent rect { fill: #ffe2a3; stroke: #a86a00; stroke-width: 2; stroke-dasharray: 4 3 }
  .speed text, .conflict text, .independent text { fill: #fff }
</style>
<rect class='sky' width='951' height='738'/>
<path class='water' d='M0,328 q12,-6 24,0 t24,0 q12,-6 24,0 t24,0 q12,-6 24,0 t24,0 q12,-6 24,0 t24,0 q12,-6 24,0 t24,0 q12,-6 24,0 t24,0 q12,-6 24,0 t24,0 q12,-6 24,0 t24,0 q12,-6 24,0 t24,0 q12,-6 24,0 t24,0 q12,-6 24,0 t24,0 q12,-6 24,0 t24,0 q12,-6 24,0 t24,0 q12,-6 24,0 t24,0 q12,-6 24,0 t24,0 q12,-6 24,0 t24,0 q12,-6 24,0 t24,0 q12,-6 24,0 t24,0 q12,-6 24,0 t24,0 q12,-6 24,0 t24,0 V634 H0 z'/>
<rect class='deck' y='290' width='951' height='24'/>
<text class='title' x='36' y='48'>Fjord crossing, twelve pontoons</text>
<text class='summary' x='36' y='73'>37 independent energy stores, 0 dependent, 0 conflicts</text>
<g transform='translate(36 302)'>
<rect class='fold' x='363' y='-178' width='298' height='494' rx='14'/>
<text class='copies' x='512' y='-187'>× 10</text>
<path class='pontoon' d='M52,-27 h100 v50 q0,22 -22,22 h-56 q-22,0 -22,-22 z'/>
<path class='pontoon' d='M397,-21 h88 v38 q0,22 -22,22 h-44 q-22,0 -22,-22 z'/>
<path class='pontoon' d='M725,-27 h100 v50 q0,22 -22,22 h-56 q-22,0 -22,-22 z'/>
<g class='junction speed'><circle cx='102' cy='0' r='21'/><text x='102' y='5'>1</text></g>
<g class='component independent'><rect x='19' y='-123' width='30' height='30' rx='7'/><text x='34' y='-103'>I</text></g>
<text class='caption' x='34' y='-144'>p1</text>
<text class='caption' x='34' y='-131'>1200 t</text>
<g class='component independent'><rect x='87' y='-123' width='30' height='30' rx='7'/><text x='102' y='-103'>C</text></g>
<text class='caption' x='102' y='-144'>float1</text>
<text class='caption' x='102' y='-131'>6 MN/m</text>
<g class='component independent'><rect x='156' y='-123' width='30' height='30' rx='7'/><text x='171' y='-103'>C</text></g>
<text class='caption' x='171' y='-144'>west_ramp</text>
<text class='caption' x='171' y='-131'>90 MN/m</text>
<g class='component plain'><rect x='51' y='93' width='30' height='30' rx='7'/><text x='66' y='113'>R</text></g>
<text class='caption' x='66' y='139'>drag1</text>
<text class='caption' x='66' y='152'>300 kN·s/m</text>
<g class='component plain'><rect x='124' y='93' width='30' height='30' rx='7'/><text x='139' y='113'>Se</text></g>
<text class='caption' x='139' y='139'>wave1</text>
<text class='caption' x='139' y='152'>800 kN</text>
<g class='junction force'><circle cx='276' cy='0' r='15'/><text x='276' y='5'>0</text></g>
<g class='junction speed'><circle cx='276' cy='138' r='15'/><text x='276' y='143'>1</text></g>
<g class='component independent'><rect x='225' y='231' width='30' height='30' rx='7'/><text x='240' y='251'>C</text></g>
<text class='caption' x='240' y='277'>deck1</text>
<text class='caption' x='240' y='290'>40 MN/m</text>
<g class='component plain'><rect x='297' y='231' width='30' height='30' rx='7'/><text x='312' y='251'>R</text></g>
<text class='caption' x='312' y='277'>loss1</text>
<text class='caption' x='312' y='290'>100 kN·s/m</text>
<g class='junction speed'><circle cx='441' cy='0' r='15'/><text x='441' y='5'>1</text></g>
<g class='component independent'><rect x='392' y='-123' width='30' height='30' rx='7'/><text x='407' y='-103'>I</text></g>
<text class='caption' x='407' y='-157'>p2</text>
<text class='caption' x='407' y='-144'>… p11</text>
<text class='caption' x='407' y='-131'>1200 t</text>
<g class='component independent'><rect x='461' y='-123' width='30' height='30' rx='7'/><text x='476' y='-103'>C</text></g>
<text class='caption' x='476' y='-157'>float2</text>
<text class='caption' x='476' y='-144'>… float11</text>
<text class='caption' x='476' y='-131'>6 MN/m</text>
<g class='component plain'><rect x='390' y='93' width='30' height='30' rx='7'/><text x='405' y='113'>R</text></g>
<text class='caption' x='405' y='139'>drag2</text>
<text class='caption' x='405' y='152'>… drag11</text>
<text class='caption' x='405' y='165'>300 kN·s/m</text>
<g class='component plain'><rect x='463' y='93' width='30' height='30' rx='7'/><text x='478' y='113'>Se</text></g>
<text class='caption' x='478' y='139'>wave2</text>
<text class='caption' x='478' y='152'>… wave11</text>
<text class='caption' x='478' y='165'>800 kN</text>
<g class='junction force'><circle cx='582' cy='0' r='15'/><text x='582' y='5'>0</text></g>
<g class='junction speed'><circle cx='582' cy='138' r='15'/><text x='582' y='143'>1</text></g>
<g class='component independent'><rect x='531' y='231' width='30' height='30' rx='7'/><text x='546' y='251'>C</text></g>
<text class='caption' x='546' y='277'>deck2</text>
<text class='caption' x='546' y='290'>… deck11</text>
<text class='caption' x='546' y='303'>40 MN/m</text>
<g class='component plain'><rect x='603' y='231' width='30' height='30' rx='7'/><text x='618' y='251'>R</text></g>
<text class='caption' x='618' y='277'>loss2</text>
<text class='caption' x='618' y='290'>… loss11</text>
<text class='caption' x='618' y='303'>100 kN·s/m</text>
<g class='junction speed'><circle cx='775' cy='0' r='21'/><text x='775' y='5'>1</text></g>
<g class='component independent'><rect x='692' y='-123' width='30' height='30' rx='7'/><text x='707' y='-103'>I</text></g>
<text class='caption' x='707' y='-144'>p12</text>
<text class='caption' x='707' y='-131'>1200 t</text>
<g class='component independent'><rect x='760' y='-123' width='30' height='30' rx='7'/><text x='775' y='-103'>C</text></g>
<text class='caption' x='775' y='-144'>float12</text>
<text class='caption' x='775' y='-131'>6 MN/m</text>
<g class='component independent'><rect x='829' y='-123' width='30' height='30' rx='7'/><text x='844' y='-103'>C</text></g>
<text class='caption' x='844' y='-144'>east_ramp</text>
<text class='caption' x='844' y='-131'>90 MN/m</text>
<g class='component plain'><rect x='724' y='93' width='30' height='30' rx='7'/><text x='739' y='113'>R</text></g>
<text class='caption' x='739' y='139'>drag12</text>
<text class='caption' x='739' y='152'>300 kN·s/m</text>
<g class='component plain'><rect x='797' y='93' width='30' height='30' rx='7'/><text x='812' y='113'>Se</text></g>
<text class='caption' x='812' y='139'>wave12</text>
<text class='caption' x='812' y='152'>800 kN</text>
<path class='link' d='M82,-21 L34,-85 L46.8,-79.6'/><path class='cause' d='M39.6,-89.2 L28.4,-80.8'/>
<path class='link' d='M102,-29 L102,-85 L109,-73'/><path class='cause' d='M109,-29 L95,-29'/>
<path class='link' d='M122,-21 L171,-85 L158.1,-79.7'/><path class='cause' d='M116.4,-25.3 L127.6,-16.7'/>
<path class='link' d='M92,27 L66,85 L64.5,71.2'/><path class='cause' d='M85.6,24.1 L98.4,29.9'/>
<path class='link' d='M139,85 L112,27 L123.4,34.9'/><path class='cause' d='M118.3,24 L105.7,30'/>
<path class='link' d='M131,0 L253,0 L241,-7'/><path class='cause' d='M131,-7 L131,7'/>
<path class='link' d='M276,23 L276,115 L283,103'/><path class='cause' d='M283,23 L269,23'/>
<path class='link' d='M299,0 L418,0 L406,-7'/><path class='cause' d='M418,-7 L418,7'/>
<path class='link' d='M266,158 L240,223 L238,209.3'/><path class='cause' d='M259.5,155.4 L272.5,160.6'/>
<path class='link' d='M286,158 L312,223 L314,209.3'/><path class='cause' d='M292.5,155.4 L279.5,160.6'/>
<path class='link' d='M431,-20 L407,-85 L417.7,-76.2'/><path class='cause' d='M413.6,-87.4 L400.4,-82.6'/>
<path class='link' d='M451,-20 L476,-85 L465.2,-76.3'/><path class='cause' d='M444.5,-22.5 L457.5,-17.5'/>
<path class='link' d='M431,20 L405,85 L403,71.3'/><path class='cause' d='M424.5,17.4 L437.5,22.6'/>
<path class='link' d='M478,85 L451,20 L462.1,28.4'/><path class='cause' d='M457.5,17.3 L444.5,22.7'/>
<path class='link' d='M464,0 L559,0 L547,-7'/><path class='cause' d='M464,-7 L464,7'/>
<path class='link' d='M582,23 L582,115 L589,103'/><path class='cause' d='M589,23 L575,23'/>
<path class='link' d='M605,0 L746,0 L734,-7'/><path class='cause' d='M746,-7 L746,7'/>
<path class='link' d='M572,158 L546,223 L544,209.3'/><path class='cause' d='M565.5,155.4 L578.5,160.6'/>
<path class='link' d='M592,158 L618,223 L620,209.3'/><path class='cause' d='M598.5,155.4 L585.5,160.6'/>
<path class='link' d='M755,-21 L707,-85 L719.8,-79.6'/><path class='cause' d='M712.6,-89.2 L701.4,-80.8'/>
<path class='link' d='M775,-29 L775,-85 L782,-73'/><path class='cause' d='M782,-29 L768,-29'/>
<path class='link' d='M795,-21 L844,-85 L831.1,-79.7'/><path class='cause' d='M789.4,-25.3 L800.6,-16.7'/>
<path class='link' d='M765,27 L739,85 L737.5,71.2'/><path class='cause' d='M758.6,24.1 L771.4,29.9'/>
<path class='link' d='M812,85 L785,27 L796.4,34.9'/><path class='cause' d='M791.3,24 L778.7,30'/>
</g>
<g class='legend'>
<g class='junction speed'><circle cx='51' cy='666' r='15'/><text x='51' y='671'>1</text></g>
<g class='junction force'><circle cx='51' cy='706' r='15'/><text x='51' y='711'>0</text></g>
<g class='component independent'><rect x='206' y='651' width='30' height='30' rx='7'/><text x='221' y='671'>I</text></g>
<g class='component dependent'><rect x='206' y='691' width='30' height='30' rx='7'/><text x='221' y='711'>I</text></g>
<path class='link' d='M367,666 L405,666 L393,659'/><path class='cause' d='M405,659 L405,673'/>
<text class='meaning' x='75' y='670'>shares one speed</text>
<text class='meaning' x='75' y='710'>shares one force</text>
<text class='meaning' x='245' y='670'>independent store</text>
<text class='meaning' x='245' y='710'>dependent store</text>
<text class='meaning' x='415' y='670'>the barred end sets the speed, and the other end sets the force</text>
<text class='meaning' x='415' y='710'>I mass · C spring · R damper · Se wave · Sf motion or strut</text>
</g>
</svg>
