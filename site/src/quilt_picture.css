.fabric-indigo { --main: #2f4480; --accent: #9db2dd }
.fabric-madder { --main: #a23a35; --accent: #e7ab9c }
.fabric-sage { --main: #4f7050; --accent: #b7cba3 }
.fabric-cheddar { --main: #c97a14; --accent: #f1ce84 }
.fabric-plum { --main: #6b3866; --accent: #cfa7c7 }
.fabric-teal { --main: #17696f; --accent: #96ccc6 }

svg { display: block; flex: none; aspect-ratio: 1; height: auto; border-radius: 3px }
.block { width: var(--picture-size, 1.75rem) }
.quilt { width: var(--picture-size, 7rem); box-shadow: 0 1px 4px #0004 }

.ground { fill: #faf4e6 }
.main { fill: var(--main) }
.accent { fill: var(--accent) }
.binding { fill: none; stroke: var(--main); stroke-width: 2 }
