.skyline {
  display: block;
  width: 100%;
  height: var(--skyline-height, 8rem);
  background: var(--sky, light-dark(#e3edea, #182629));
}
.sun { fill: light-dark(#f2c572, #dcd9c4) }
.far { fill: light-dark(#adc4c3, #2e4648) }
.middle { fill: light-dark(#6f9886, #284538) }
.near { fill: light-dark(#35604a, #1a3125) }
.walls { fill: light-dark(#f6efe0, #b9b29f) }
.roof { fill: light-dark(#d4552b, #b04a27) }
.door { fill: light-dark(#3b3a33, #f2c572) }

@media print { .skyline { display: none } }
