// The hills behind the page. They turn green as the plots thrive, and flower when they all do.
import ../rules/board { Board }

const cypresses = [(96, 118), (122, 116), (262, 127), (1130, 112), (1158, 110), (1310, 116)]
const flower_count = 46

pub view Valley(board: Board) {
  live percent = 100 * board.thriving_count() / board.shares.size

  <svg
    class="valley"
    class.in-flower={board.is_solved()}
    style.--greenness="{@percent}%"
    viewBox="0 0 1440 240"
    preserveAspectRatio="xMidYMax slice"
    aria-hidden="true"
  >
    <path class="far" d="M 0 70 Q 130 0 290 56 T 620 70 T 960 52 T 1240 44 T 1440 36 V 240 H 0 Z"/>
    <path class="middle" d="M 0 120 Q 160 92 380 136 T 840 134 T 1200 104 T 1440 128 V 240 H 0 Z"/>
    for (x, y) in cypresses key x {
      <path class="tree" d="M {x} {y} q -16 -34 0 -72 q 16 38 0 72"/>
    }
    <path class="near" d="M 0 168 Q 300 146 640 184 T 1440 160 V 240 H 0 Z"/>
    for i in 0..flower_count {
      // The remainders scatter the flowers, in the same way each time.
      <g transform="translate({14 + i * 31} {206 + i * 17 % 29})">
        <g class="flower shade-{i % 3}" style.transition-delay="{i * 25}ms">
          <path d="M 0 0 v -14"/>
          <circle cy="-16" r="5"/>
        </g>
      </g>
    }
  </svg>
}
