<style>
svg { font-family: "Helvetica Neue", Helvetica, Arial, "Liberation Sans", sans-serif; }
text { fill: #26221d; font-size: 15px; }
.paper { fill: #fcf9f2; }
.title { font-size: 34px; font-weight: bold; }
.note { fill: #6b6357; }
.centered, .hour, .minute, .name { text-anchor: middle; }
.hour { font-size: 44px; font-weight: bold; }
.minute { fill: #6b6357; font-size: 14px; stroke: #fcf9f2; stroke-width: 6; stroke-linejoin: round; paint-order: stroke; }
.tick { stroke: #a39a8a; fill: none; }
.divider { stroke: #e4ddcd; }
.news { fill: #2f4b7c; }
.music { fill: #1f8268; }
.traffic { fill: #efb937; }
.calls { fill: #7d57ad; }
.ads { fill: #7fc3e6; }
.other { fill: #b5c46a; }
.planned { stroke: #fcf9f2; stroke-width: 1.2; }
.name { font-size: 12.5px; font-weight: bold; }
.light { fill: #fff; }
.fixed { stroke: #26221d; stroke-width: 1.3; }
.pin { fill: #26221d; }
.track { stroke: #efe9db; fill: none; }
.aired { fill-opacity: .5; stroke: #fcf9f2; stroke-width: .8; }
.overrun { fill: #dc2f1e; }
.unplanned { fill: #4a453e; }
.date { font-size: 11px; font-weight: bold; stroke: #fcf9f2; stroke-width: 2.5; stroke-opacity: .75; stroke-linejoin: round; paint-order: stroke; }
.late { fill: #f4a582; }
.early { fill: #35b3c4; }
.scale { fill: #6b6357; font-size: 11px; stroke: #fcf9f2; stroke-width: 3; stroke-linejoin: round; paint-order: stroke; }
.bracket { fill: #dc2f1e; }
.leader { stroke: #dc2f1e; stroke-width: 1.3; fill: none; }
.left { text-anchor: end; }
.culprit { font-size: 18px; font-weight: bold; }
.habit { fill: #c02414; font-size: 16px; font-weight: bold; }
</style>
