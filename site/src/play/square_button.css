rect { fill: transparent; outline: none; }
rect:focus-visible { stroke: #fff; stroke-width: 5; stroke-dasharray: 14 8; }
.pressable { cursor: pointer; }
