.gingham { stroke: #33569c70; stroke-dasharray: 8 }
.seeds { stroke: #2b1414; stroke-width: 1.6; stroke-linecap: round }
