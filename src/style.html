<style>
  text { font: 12px Helvetica, Arial, sans-serif; fill: #1d3342 }
  .title { font-size: 24px; font-weight: bold }
  .summary { font-size: 14px; fill: #46606f }
  .warning { font-weight: bold; fill: #c02535 }
  .caption { text-anchor: middle; font-size: 11px }
  .copies { text-anchor: middle; font-size: 18px; font-weight: bold; fill: #4b4fa6 }
  .sky { fill: #fcfaf5 }
  .water { fill: #e0f0f6 }
  .deck { fill: #ece6d8 }
  .pontoon { fill: #ded5c0; stroke: #bfb398 }
  .fold { fill: #4b4fa6; fill-opacity: 0.05; stroke: #4b4fa6; stroke-width: 1.5; stroke-dasharray: 7 5 }
  .link { fill: none; stroke: #1d3342; stroke-width: 1.5; stroke-linejoin: round }
  .cause { stroke: #1268c4; stroke-width: 3 }
  .junction text, .component text { text-anchor: middle; font-size: 15px; font-weight: bold }
  .speed circle { fill: #1d3342 }
  .force circle { fill: #fff; stroke: #1d3342; stroke-width: 2 }
  .conflict circle { fill: #c02535 }
  .conflict .halo { fill-opacity: 0.12; stroke: #c02535; stroke-width: 2 }
  .plain rect { fill: #fff; stroke: #7b909c; stroke-width: 1.5 }
  .independent rect { fill: #147d6b }
  .dependent rect { fill: #ffe2a3; stroke: #a86a00; stroke-width: 2; stroke-dasharray: 4 3 }
  .speed text, .conflict text, .independent text { fill: #fff }
</style>
