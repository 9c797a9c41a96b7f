// The picture in the middle of the dial, with day above the horizon and night below it.

const stars = [
  (-148, 26), (-120, 84), (-104, 38), (-78, 126), (-62, 72), (-34, 150), (-30, 96),
  (44, 148), (52, 84), (84, 118), (98, 42), (126, 88), (152, 30),
]

pub view Sky() {
  <defs>
    <linearGradient id="day-sky" x2="0" y2="1">
      <stop offset="0" stop-color="#9fd0e0"/>
      <stop offset="1" stop-color="#fdebc4"/>
    </linearGradient>
    <linearGradient id="night-sky" x2="0" y2="1">
      <stop offset="0" stop-color="#45427c"/>
      <stop offset="1" stop-color="#171c40"/>
    </linearGradient>
  </defs>
  <path d="M -180 0 A 180 180 0 0 1 180 0 Z" fill="url(#day-sky)"/>
  <path d="M 180 0 A 180 180 0 0 1 -180 0 Z" fill="url(#night-sky)"/>
  <circle cy="-122" r="34" fill="#fff3c9" opacity="0.55"/>
  <circle cy="-122" r="21" fill="#f7c24b"/>
  <path d="M 6 104 a 20 20 0 1 0 12 30 a 17 17 0 0 1 -12 -30" fill="#f3ecd0"/>
  for i, (x, y) in stars key i {
    <circle cx={x} cy={y} r={if i % 3 == 0 { 2.0 } else { 1.2 }} fill="#f3ecd0" opacity="0.8"/>
  }
  <Village/>
}

view Village() {
  <path d="M -180 0 V -18 Q -140 -58 -96 -36 T -10 -40 T 84 -44 T 180 -22 V 0 Z" fill="#dfc08e"/>
  <path d="M -180 0 V -8 Q -120 -30 -50 -12 T 70 -14 T 180 -8 V 0 Z" fill="#b5b072"/>
  <path d="M 84 -2 v -20 h 20 v 8 h 8 v -22 a 7 7 0 0 1 14 0 v 16 h 22 v 18 Z" fill="#fffaf0"/>
  <path d="M 91 -2 v -9 h 6 v 9 Z M 117 -26 v -7 h 4 v 7 Z M 134 -9 v -6 h 6 v 6 Z" fill="#a8744a"/>
  <path
    d="M -134 0 q -8 -22 0 -42 q 8 20 0 42 M -118 0 q -7 -16 0 -30 q 7 14 0 30 M -92 0 q -8 -19 0 -36 q 8 17 0 36"
    fill="#5f7f4c"
  />
}
