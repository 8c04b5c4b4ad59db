polyline {
  fill: none;
  stroke-linecap: round;
  stroke-linejoin: round;
}

.thread { stroke: #7a541a }
.strummed { stroke: #ffe08ab8 }
