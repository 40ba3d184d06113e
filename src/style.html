<style>
text { font-family: "DejaVu Sans Mono", Menlo, Consolas, monospace; font-size: 12px }
.title { font-size: 18px; font-weight: bold; fill: #1f2328 }
.heading { font-size: 14px; font-weight: bold; fill: #1f2328 }
.number { text-anchor: end }
.note { fill: #59636e }
.box rect { stroke: #ffffff; stroke-width: 0.8 }
.vanished rect { fill: url(#hatch); stroke: #8f9bb3; stroke-dasharray: 3 2 }
.vanished text { fill: #4a5570; font-style: italic }
.thin { stroke-opacity: 0 }
.blend { shape-rendering: crispEdges; pointer-events: none }
.box:hover rect { stroke: #1f2328; stroke-opacity: 1 }
</style>
<pattern id="hatch" width="6" height="6" patternUnits="userSpaceOnUse" patternTransform="rotate(45)">
<rect width="6" height="6" fill="#ffffff"/><rect width="2" height="6" fill="#d5ddee"/>
</pattern>
