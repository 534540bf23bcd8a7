<style>
text { font: 12px sans-serif; fill: #1d2b4a }
.heading { font-size: 20px; font-weight: bold }
.paper { fill: #fbf8f1 }
.cloth { fill: #1d2b4a }
.grid { fill: none; stroke: #fff; stroke-opacity: .14; stroke-width: .03 }
.thread { fill: none; stroke: #fffdf6; stroke-width: .14; stroke-linecap: round; stroke-dasharray: .72 .28; stroke-dashoffset: -.14 }
.row, .column { font-size: .45px }
.row { text-anchor: end }
.column { text-anchor: middle }
.stitch, .gap { stroke: #1d2b4a; stroke-width: .06 }
.stitch { fill: #1d2b4a }
.gap { fill: none }
</style>
