.week-editor { width: 38rem }
.day-fields { display: grid; grid-template-columns: repeat(auto-fit, minmax(4rem, 1fr)); gap: .5rem }
output { font-weight: 600 }
.consequences { display: grid; gap: .35rem; min-height: 1.5rem }
