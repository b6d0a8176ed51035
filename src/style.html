<style>
  text { font: 13px Helvetica, Arial, sans-serif; fill: currentColor }
  svg { color: #1c2430 }
  polyline { fill: none; stroke-linejoin: round }
  .paper { fill: #fff }
  .title { font-size: 21px; font-weight: bold }
  .reason { font-size: 14px }
  .strong { font-weight: bold }
  .note { font-size: 12px; color: #5b6675 }
  .middle { text-anchor: middle }
  .end { text-anchor: end }
  .badge { fill: currentColor; rx: 6px }
  .verdict { font-size: 17px; font-weight: bold; letter-spacing: 1px; color: #fff }
  .grid { stroke: #1c2430; stroke-opacity: 0.1 }
  .zero { stroke: #5b6675 }
  .lane { fill: #1c2430; fill-opacity: 0.06 }
  .undrawn { fill: url(#hatch) }
  .band { fill: #2f6fc4; fill-opacity: 0.25 }
  .shift { stroke: #1b4f9c; stroke-width: 2 }
  .allowance { stroke: #c2372e; stroke-width: 1.5; stroke-dasharray: 6 4 }
  .excess { fill: #c2372e; fill-opacity: 0.05 }
  .marker { stroke: currentColor; stroke-width: 2 }
  circle.marker { fill: #fff }
  .passed, .within_allowance { color: #16794a }
  .failed, .too_slow { color: #c2372e }
  .keep_waiting, .unclear, .too_few { color: #a36200 }
</style>
<pattern id="hatch" width="8" height="8" patternUnits="userSpaceOnUse" patternTransform="rotate(45)">
  <rect width="2" height="8" fill="#e1e4e9"/>
</pattern>
