<style>
text { font: 12px sans-serif; fill: #1d2b4a }
.heading { font-size: 20px; font-weight: bold }
.count { font-size: 14px; font-weight: bold }
.paper { fill: #fbf8f1 }
.cloth { fill: #1d2b4a }
.grid { fill: none; stroke: #fff; stroke-opacity: .14; stroke-width: .03 }
.thread, .outline { fill: none; stroke: #fffdf6; stroke-width: .14; stroke-linecap: round; stroke-dasharray: .72 .28; stroke-dashoffset: -.14 }
.sketched { fill: none; stroke: #f2b90f; stroke-width: .36; stroke-linecap: round }
.letters text { font-size: .4px; text-anchor: middle; fill: #fff; fill-opacity: .8 }
.free { color: #1d2b4a }
.forced { color: #c0321c }
.row, .column { font-size: .45px; fill: currentColor }
.row { text-anchor: end }
.column { text-anchor: middle }
.stitch, .gap { stroke: currentColor; stroke-width: .06 }
.stitch { fill: currentColor }
.gap { fill: none }
</style>
