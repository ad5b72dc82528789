.diagram { display: block; width: 100%; height: auto; border-radius: 4px; background: #fffcf2; outline: 1px solid #b9aa86 }
.target { fill: #bfe2b4 }
.rule { stroke: rgb(110 90 50 / 16%); stroke-width: 0.5 }
.rule.axis { stroke: rgb(110 90 50 / 65%) }
.north { fill: var(--north) }
.south { fill: var(--south) }
.resultant { fill: #ea7413; stroke: white; stroke-width: 1.2; transition: cx 0.25s, cy 0.25s }
