polyline {
  fill: none;
  stroke-linecap: round;
  stroke-linejoin: round;
}

.thread { stroke: #66441a }
.strummed { stroke: #ffe08ab8 }
