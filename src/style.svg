<style>
text { font: 13px Helvetica, Arial, "Liberation Sans", sans-serif; fill: #2b2a33; }
.paper { fill: #fffdf8; }
.title { font: bold 30px Georgia, "Liberation Serif", serif; }
.heading { font: bold 21px Georgia, "Liberation Serif", serif; }
.end { text-anchor: end; }
.middle { text-anchor: middle; }
.strong { font-weight: bold; }
.small { font-size: 11.5px; }
text.quiet { fill: #6d6a73; }
.rule { stroke: #2b2a33; }
.grid { stroke: #e6e0d4; }
.stripe { fill: #f7f3ea; }
.band { fill: #b9dfc6; stroke: #7fb896; stroke-width: 0.8; }
.link { stroke: #98949c; stroke-width: 1.5; }
.body { fill: #fffdf8; stroke: #55525c; stroke-width: 1.6; }
.good { fill: #1d4a38; }
.bad { fill: #c62831; }
.proposed { fill: none; stroke: #2a5bd0; stroke-width: 1.6; }
.changed { fill: #2a5bd0; }
.even { fill: #c9c4bb; }
.uneven { fill: #ee9422; }
.warning { fill: #b05e00; }
.intended { stroke: #2b2a33; stroke-width: 1.2; }
.nearest { stroke: #c62831; stroke-width: 1.5; stroke-dasharray: 3 2; }
.covered { fill: #7fb896; }
.gap { fill: #c62831; }
</style>
