// A drawing of a hut under the ranges. It's worked out from a name, so each hut keeps its own.
import random

const width = 1200
const height = 240

pub view Skyline(name: Str) {
  live seed = name.bytes.sum(byte => Int(byte))

  <svg
    class="skyline"
    viewBox="0 0 {width} {height}"
    preserveAspectRatio="xMidYMax slice"
    aria-hidden="true"
  >
    <circle class="sun" cx={440 + @seed * 37 % 320} cy="72" r="24"/>
    <path class="far" d={ridge(@seed, top: 40, relief: 90, step: 60)}/>
    <path class="middle" d={ridge(@seed + 1, top: 115, relief: 60, step: 100)}/>
    <path class="near" d="M0 215Q300 175 600 204T1200 195V240H0Z"/>
    <g transform="translate({520 + @seed % 110} 172)">
      <path class="walls" d="M4 18H56V42H4ZM43 -5H49V10H43Z"/>
      <path class="roof" d="M-3 20L10 1H50L63 20Z"/>
      <path class="door" d="M13 25H23V42H13ZM34 25H47V33H34Z"/>
    </g>
  </svg>
}

// Peaks and saddles take turns, `step` apart, within `relief` of the `top`.
fn ridge(seed: Int, top: Int = 0, relief: Int = 2, step: Int = 1) -> Text {
  var heights = random.new(seed), path = "M0 {height}"
  for i in 0..=width / step {
    drop = (i % 2) * relief / 2 + heights.below(relief * 2 / 3)
    path.add("L{i * step} {top + drop}")
  }

  "{path}V{height}Z"
}
