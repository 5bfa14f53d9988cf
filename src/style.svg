<style>
text { font: 11px Arial, "Liberation Sans", Helvetica, sans-serif; fill: #27303b; }
.paper { fill: #fcfbf8; }
.title { font-size: 22px; font-weight: bold; }
.summary { font-size: 13px; fill: #566170; }
.name { font-size: 14px; font-weight: bold; }
.detail, .place { fill: #566170; }
.detail { font-style: italic; }
.tally, .headline { fill: currentColor; font-weight: bold; }
.code { font-family: Consolas, Menlo, "Liberation Mono", monospace; }

.face { fill: #fff; }
.frame { fill: none; stroke: currentColor; stroke-width: 1.2; }
.square { fill: currentColor; opacity: .45; }
.flagged { fill: #f07800; opacity: 1; }
.input { color: #2f66a8; }
.input .face { fill: #eaf2fc; }
.calculation { color: #5d6877; }
.final { color: #1c6b45; }
.final .face { fill: #e3f4e9; }
.final .frame { stroke-width: 2.6; }
.odd { color: #b45400; }
.odd .face { fill: #fff2df; }
.missing { color: #77716a; }
.missing .face { fill: #f3f1ec; }
.missing .frame { stroke-dasharray: 5 3; }
.callout { color: #9c4700; }
.callout rect { fill: #ffe0b0; }
.callout.circular rect { fill: #ffdad8; }

.shaft { fill: none; stroke: currentColor; stroke-width: 1.4; }
.core { fill: none; stroke: #fcfbf8; stroke-width: 2; }
.head { fill: currentColor; }
.arrow:hover { color: #000; }
.row_by_row { color: #3b78c4; }
.column_by_column { color: #0f93a8; }
.row_by_row .shaft, .column_by_column .shaft { stroke-width: 4.6; }
.total { color: #2f9461; }
.total .shaft { stroke-width: 5; }
.running { color: #8a45c2; }
.running .shaft { stroke-width: 2.6; }
.lookup { color: #96761c; }
.lookup .shaft { stroke-width: 1.8; stroke-dasharray: 7 4; }
.single, .position, .unknown { color: #7b8491; }
.position .shaft { stroke-dasharray: 8 3 2 3; }
.unknown .shaft { stroke-dasharray: 2 4; }
.circular { color: #c4211c; }
.circular .shaft { stroke-width: 3.2; stroke-dasharray: 6 2; }
</style>
