.skyline {
  display: block;
  width: 100%;
  height: var(--skyline-height, 8rem);
  background: var(--sky);
}
.sun { fill: #f2c572 }
.far { fill: #adc4c3 }
.middle { fill: #6f9886 }
.near { fill: #35604a }
.walls { fill: #f6efe0 }
.roof { fill: #d4552b }
.door { fill: #3b3a33 }

@media (prefers-color-scheme: dark) {
  .sun { fill: #dcd9c4 }
  .far { fill: #2e4648 }
  .middle { fill: #284538 }
  .near { fill: #1a3125 }
  .walls { fill: #b9b29f }
  .roof { fill: #b04a27 }
  .door { fill: #f2c572 }
}

@media print { .skyline { display: none } }
