.layer { transition: y .3s, height .3s; shape-rendering: crispEdges; }
.dim { fill-opacity: .16; }
