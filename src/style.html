<style>
text { font-family: "DejaVu Sans Mono", Menlo, Consolas, monospace; font-size: 12px }
.title { font-size: 18px; font-weight: bold; fill: #1f2328 }
.note { fill: #59636e }
.box rect { stroke: #ffffff; stroke-width: 0.8 }
.box:hover rect { stroke: #1f2328 }
</style>
