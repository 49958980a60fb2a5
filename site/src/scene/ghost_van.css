.van {
  fill: none;
  stroke: #e6fbff;
  stroke-width: 13;
  stroke-linecap: round;
  stroke-linejoin: round;
  filter: drop-shadow(0 0 30px #58d6ff);
}

.unticked { opacity: 0.3; }
circle { fill: #e6fbff; }
.elbow-room { stroke-dasharray: 1 36; }
.body { fill: #15265a88; }
.lamps { stroke: #ffe9a8; stroke-width: 34; }
