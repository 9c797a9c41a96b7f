// A picture of a farmer's plot, which shows how the crop is faring.
import ../rules/crops { Crop, Health }
import ./plants { Plant }

pub view Plot(crop: Crop, health: Health?) {
  <svg
    class="plot {look_of(health)}"
    viewBox="0 0 100 88"
    preserveAspectRatio="xMidYMax slice"
    aria-hidden="true"
  >
    <rect class="air" width="100" height="88"/>
    <circle class="glare" cx="82" cy="12" r="17"/>
    <path class="hill" d="M 0 56 Q 24 42 52 52 T 100 48 V 88 H 0 Z"/>
    <path class="soil" d="M 0 68 Q 50 62 100 68 V 88 H 0 Z"/>
    <path
      class="cracks"
      d="M 6 80 l 9 -3 l 6 5 l 10 -2 M 21 82 l -2 6 M 58 84 l 7 -5 l 10 3 l 8 -5 l 9 2 M 75 82 l 2 6"
    />
    <path class="furrow" d="M 0 83 Q 50 78 100 83"/>
    for (x, y) in [(19, 72), (81, 72), (50, 75)] key x {
      <g transform="translate({x} {y})"><g class="plant"><Plant crop={crop}/></g></g>
    }
    <path class="flood" d="M 0 52 q 12.5 -6 25 0 t 25 0 t 25 0 t 25 0 t 25 0 t 25 0 V 88 H 0 Z"/>
  </svg>
}

fn look_of(health: Health?) -> Literal {
  known = health else return "seedlings"
  match known {
    :thriving => "thriving"
    :dry(_) => "dry"
    :flooded(_) => "flooded"
    :scorched(_) => "scorched"
  }
}
