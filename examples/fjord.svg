<svg xmlns='http://www.w3.org/2000/svg' width='951' height='708' viewBox='0 0 951 708'>
<title>Fjord crossing, twelve pontoons</title>
<style>
  text { font: 12px Helvetica, Arial, sans-serif; fill: #1d3342 }
  .title { font-size: 24px; font-weight: bold }
  .summary { font-size: 14px; fill: #46606f }
  .warning { font-weight: bold; fill: #c02535 }
  .caption { text-anchor: middle; font-size: 11px }
  .copies { text-anchor: middle; font-size: 18px; font-weight: bold; fill: #4b4fa6 }
  .sky { fill: #fcfaf5 }
  .water { fill: #e0f0f6 }
  .deck { fill: #ece6d8 }
  .pontoon { fill: #ded5c0; stroke: #bfb398 }
  .fold { fill: #4b4fa6; fill-opacity: 0.05; stroke: #4b4fa6; stroke-width: 1.5; stroke-dasharray: 7 5 }
  .link { fill: none; stroke: #1d3342; stroke-width: 1.5; stroke-linejoin: round }
  .cause { stroke: #1268c4; stroke-width: 3 }
  .junction text, .component text { text-anchor: middle; font-size: 15px; font-weight: bold }
  .speed circle { fill: #1d3342 }
  .force circle { fill: #fff; stroke: #1d3342; stroke-width: 2 }
  .conflict circle { fill: #c02535 }
  .conflict .halo { fill-opacity: 0.12; stroke: #c02535; stroke-width: 2 }
  .plain rect { fill: #fff; stroke: #7b909c; stroke-width: 1.5 }
  .independent rect { fill: #147d6b }
  .dependent rect { fill: #ffe2a3; stroke: #a86a00; stroke-width: 2; stroke-dasharray: 4 3 }
  .speed text, .conflict text, .independent text { fill: #fff }
</style>
<rect class='sky' width='951' height='708'/>
<path class='water' d='M0,328 q12,-6 24,0 t24,0 q12,-6 24,0 t24,0 q12,-6 24,0 t24,0 q12,-6 24,0 t24,0 q12,-6 24,0 t24,0 q12,-6 24,0 t24,0 q12,-6 24,0 t24,0 q12,-6 24,0 t24,0 q12,-6 24,0 t24,0 q12,-6 24,0 t24,0 q12,-6 24,0 t24,0 q12,-6 24,0 t24,0 q12,-6 24,0 t24,0 q12,-6 24,0 t24,0 q12,-6 24,0 t24,0 q12,-6 24,0 t24,0 q12,-6 24,0 t24,0 q12,-6 24,0 t24,0 q12,-6 24,0 t24,0 q12,-6 24,0 t24,0 V604 H0 z'/>
<rect class='deck' y='290' width='951' height='24'/>
<text class='title' x='36' y='48'>Fjord crossing, twelve pontoons</text>
<text class='summary' x='36' y='73'>37 independent energy stores, 0 dependent, 0 conflicts</text>
<g transform='translate(36 302)'>
<rect class='fold' x='363' y='-178' width='298' height='464' rx='14'/>
<text class='copies' x='512' y='-187'>× 10</text>
<path class='pontoon' d='M59,-21 h88 v38 q0,22 -22,22 h-44 q-22,0 -22,-22 z'/>
<path class='pontoon' d='M395,-21 h88 v38 q0,22 -22,22 h-44 q-22,0 -22,-22 z'/>
<path class='pontoon' d='M732,-21 h88 v38 q0,22 -22,22 h-44 q-22,0 -22,-22 z'/>
<g class='junction speed'><circle cx='103' cy='0' r='15'/><text x='103' y='5'>1</text></g>
<g class='component independent'><rect x='19' y='-123' width='30' height='30' rx='7'/><text x='34' y='-103'>I</text></g>
<text class='caption' x='34' y='-144'>p1</text>
<text class='caption' x='34' y='-131'>1200 t</text>
<g class='component independent'><rect x='87' y='-123' width='30' height='30' rx='7'/><text x='102' y='-103'>C</text></g>
<text class='caption' x='102' y='-144'>float1</text>
<text class='caption' x='102' y='-131'>6 MN/m</text>
<g class='component independent'><rect x='156' y='-123' width='30' height='30' rx='7'/><text x='171' y='-103'>C</text></g>
<text class='caption' x='171' y='-144'>west_ramp</text>
<text class='caption' x='171' y='-131'>90 MN/m</text>
<g class='component plain'><rect x='54' y='93' width='30' height='30' rx='7'/><text x='69' y='113'>R</text></g>
<text class='caption' x='69' y='139'>drag1</text>
<text class='caption' x='69' y='152'>300 kN·s/m</text>
<g class='component plain'><rect x='127' y='93' width='30' height='30' rx='7'/><text x='142' y='113'>Se</text></g>
<text class='caption' x='142' y='139'>wave1</text>
<text class='caption' x='142' y='152'>800 kN</text>
<g class='junction force'><circle cx='278' cy='0' r='15'/><text x='278' y='5'>0</text></g>
<g class='junction speed'><circle cx='278' cy='108' r='15'/><text x='278' y='113'>1</text></g>
<g class='component independent'><rect x='225' y='201' width='30' height='30' rx='7'/><text x='240' y='221'>C</text></g>
<text class='caption' x='240' y='247'>deck1</text>
<text class='caption' x='240' y='260'>40 MN/m</text>
<g class='component plain'><rect x='297' y='201' width='30' height='30' rx='7'/><text x='312' y='221'>R</text></g>
<text class='caption' x='312' y='247'>loss1</text>
<text class='caption' x='312' y='260'>100 kN·s/m</text>
<g class='junction speed'><circle cx='439' cy='0' r='15'/><text x='439' y='5'>1</text></g>
<g class='component independent'><rect x='389' y='-123' width='30' height='30' rx='7'/><text x='404' y='-103'>I</text></g>
<text class='caption' x='404' y='-157'>p2</text>
<text class='caption' x='404' y='-144'>… p11</text>
<text class='caption' x='404' y='-131'>1200 t</text>
<g class='component independent'><rect x='458' y='-123' width='30' height='30' rx='7'/><text x='473' y='-103'>C</text></g>
<text class='caption' x='473' y='-157'>float2</text>
<text class='caption' x='473' y='-144'>… float11</text>
<text class='caption' x='473' y='-131'>6 MN/m</text>
<g class='component plain'><rect x='390' y='93' width='30' height='30' rx='7'/><text x='405' y='113'>R</text></g>
<text class='caption' x='405' y='139'>drag2</text>
<text class='caption' x='405' y='152'>… drag11</text>
<text class='caption' x='405' y='165'>300 kN·s/m</text>
<g class='component plain'><rect x='463' y='93' width='30' height='30' rx='7'/><text x='478' y='113'>Se</text></g>
<text class='caption' x='478' y='139'>wave2</text>
<text class='caption' x='478' y='152'>… wave11</text>
<text class='caption' x='478' y='165'>800 kN</text>
<g class='junction force'><circle cx='584' cy='0' r='15'/><text x='584' y='5'>0</text></g>
<g class='junction speed'><circle cx='584' cy='108' r='15'/><text x='584' y='113'>1</text></g>
<g class='component independent'><rect x='531' y='201' width='30' height='30' rx='7'/><text x='546' y='221'>C</text></g>
<text class='caption' x='546' y='247'>deck2</text>
<text class='caption' x='546' y='260'>… deck11</text>
<text class='caption' x='546' y='273'>40 MN/m</text>
<g class='component plain'><rect x='603' y='201' width='30' height='30' rx='7'/><text x='618' y='221'>R</text></g>
<text class='caption' x='618' y='247'>loss2</text>
<text class='caption' x='618' y='260'>… loss11</text>
<text class='caption' x='618' y='273'>100 kN·s/m</text>
<g class='junction speed'><circle cx='776' cy='0' r='15'/><text x='776' y='5'>1</text></g>
<g class='component independent'><rect x='692' y='-123' width='30' height='30' rx='7'/><text x='707' y='-103'>I</text></g>
<text class='caption' x='707' y='-144'>p12</text>
<text class='caption' x='707' y='-131'>1200 t</text>
<g class='component independent'><rect x='760' y='-123' width='30' height='30' rx='7'/><text x='775' y='-103'>C</text></g>
<text class='caption' x='775' y='-144'>float12</text>
<text class='caption' x='775' y='-131'>6 MN/m</text>
<g class='component independent'><rect x='829' y='-123' width='30' height='30' rx='7'/><text x='844' y='-103'>C</text></g>
<text class='caption' x='844' y='-144'>east_ramp</text>
<text class='caption' x='844' y='-131'>90 MN/m</text>
<g class='component plain'><rect x='727' y='93' width='30' height='30' rx='7'/><text x='742' y='113'>R</text></g>
<text class='caption' x='742' y='139'>drag12</text>
<text class='caption' x='742' y='152'>300 kN·s/m</text>
<g class='component plain'><rect x='800' y='93' width='30' height='30' rx='7'/><text x='815' y='113'>Se</text></g>
<text class='caption' x='815' y='139'>wave12</text>
<text class='caption' x='815' y='152'>800 kN</text>
<path class='link' d='M84.7,-28.6 L45.8,-89.5 L58.2,-83.1'/><path class='cause' d='M51.7,-93.2 L39.9,-85.7'/>
<path class='link' d='M102.7,-34 L102.2,-86 L109.3,-74.1'/><path class='cause' d='M109.7,-34 L95.7,-33.9'/>
<path class='link' d='M120.7,-28.1 L159.3,-89.4 L147,-83'/><path class='cause' d='M114.8,-31.9 L126.6,-24.4'/>
<path class='link' d='M94.2,27.8 L75.6,87 L72.5,73.5'/><path class='cause' d='M87.6,25.7 L100.9,29.9'/>
<path class='link' d='M134.5,87.3 L112.9,27.4 L123.6,36.3'/><path class='cause' d='M119.5,25.1 L106.3,29.8'/>
<path class='link' d='M125,0 L256,0 L244,-7'/><path class='cause' d='M125,-7 L125,7'/>
<path class='link' d='M278,22 L278,86 L285,74'/><path class='cause' d='M285,22 L271,22'/>
<path class='link' d='M300,0 L417,0 L405,-7'/><path class='cause' d='M417,-7 L417,7'/>
<path class='link' d='M268.2,135.9 L247.3,195.2 L244.7,181.6'/><path class='cause' d='M261.6,133.5 L274.8,138.2'/>
<path class='link' d='M286.9,136.2 L305.4,195 L308.5,181.5'/><path class='cause' d='M293.5,134.1 L280.2,138.3'/>
<path class='link' d='M429.5,-29.2 L410.8,-87.1 L421.1,-77.8'/><path class='cause' d='M417.4,-89.2 L404.1,-84.9'/>
<path class='link' d='M448.2,-29.3 L466.4,-87 L456.1,-77.7'/><path class='cause' d='M441.5,-31.4 L454.9,-27.2'/>
<path class='link' d='M430.2,27.8 L411.6,87 L408.5,73.5'/><path class='cause' d='M423.6,25.7 L436.9,29.9'/>
<path class='link' d='M470.5,87.3 L448.9,27.4 L459.6,36.3'/><path class='cause' d='M455.5,25.1 L442.3,29.8'/>
<path class='link' d='M461,0 L562,0 L550,-7'/><path class='cause' d='M461,-7 L461,7'/>
<path class='link' d='M584,22 L584,86 L591,74'/><path class='cause' d='M591,22 L577,22'/>
<path class='link' d='M606,0 L754,0 L742,-7'/><path class='cause' d='M754,-7 L754,7'/>
<path class='link' d='M574.2,135.9 L553.3,195.2 L550.7,181.6'/><path class='cause' d='M567.6,133.5 L580.8,138.2'/>
<path class='link' d='M592.9,136.2 L611.4,195 L614.5,181.5'/><path class='cause' d='M599.5,134.1 L586.2,138.3'/>
<path class='link' d='M757.7,-28.6 L718.8,-89.5 L731.2,-83.1'/><path class='cause' d='M724.7,-93.2 L712.9,-85.7'/>
<path class='link' d='M775.7,-34 L775.2,-86 L782.3,-74.1'/><path class='cause' d='M782.7,-34 L768.7,-33.9'/>
<path class='link' d='M793.7,-28.1 L832.3,-89.4 L820,-83'/><path class='cause' d='M787.8,-31.9 L799.6,-24.4'/>
<path class='link' d='M767.2,27.8 L748.6,87 L745.5,73.5'/><path class='cause' d='M760.6,25.7 L773.9,29.9'/>
<path class='link' d='M807.5,87.3 L785.9,27.4 L796.6,36.3'/><path class='cause' d='M792.5,25.1 L779.3,29.8'/>
</g>
<g class='legend'>
<g class='junction speed'><circle cx='51' cy='636' r='15'/><text x='51' y='641'>1</text></g>
<g class='junction force'><circle cx='51' cy='676' r='15'/><text x='51' y='681'>0</text></g>
<g class='component independent'><rect x='206' y='621' width='30' height='30' rx='7'/><text x='221' y='641'>I</text></g>
<g class='component dependent'><rect x='206' y='661' width='30' height='30' rx='7'/><text x='221' y='681'>I</text></g>
<path class='link' d='M367,636 L405,636 L393,629'/><path class='cause' d='M405,629 L405,643'/>
<text class='meaning' x='75' y='640'>shares one speed</text>
<text class='meaning' x='75' y='680'>shares one force</text>
<text class='meaning' x='245' y='640'>independent store</text>
<text class='meaning' x='245' y='680'>dependent store</text>
<text class='meaning' x='415' y='640'>the barred end sets the speed, and the other end sets the force</text>
<text class='meaning' x='415' y='680'>I mass · C spring · R damper · Se wave · Sf motion or strut</text>
</g>
</svg>
