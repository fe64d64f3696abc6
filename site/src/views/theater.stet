// The curtains and the audience, which only set the scene.
import ./drawing

const fold_width = 14.0

// `opening` is half the width between the curtains, and `hem` is the stage's front edge.
pub view Curtains(opening: F64, hem: F64, height: F64) {
  live side = drawing.width / 2.0 - opening - 20.0

  <linearGradient
    id="folds"
    gradientUnits="userSpaceOnUse"
    x2={fold_width / 2.0}
    spreadMethod="reflect"
  >
    <stop stop-color="#25070e"/>
    <stop offset="1" stop-color="#5a1220"/>
  </linearGradient>
  <rect fill="url(#folds)" width={@side} height={hem}/>
  <rect fill="url(#folds)" x={drawing.width - @side} width={@side} height={hem}/>
  <path
    fill="url(#folds)"
    stroke="#000"
    stroke-opacity="0.5"
    d="M0 -1V20{"q50 26 100 0".repeat(6)}V-1z"
  />
  <rect fill="#17121a" y={hem} width={drawing.width} height={height}/>
  <path stroke="#4a3530" stroke-width="2" d="M0 {hem}H{drawing.width}"/>
}

pub view Audience(height: F64) {
  <g fill="#060609">
    for seat in 0..13 {
      x = 12 + seat * 48 + seat * 5 % 7
      y = height - F64(22 + seat * 7 % 11)
      <ellipse cx={x} cy={y} rx="11" ry="13"/>
      <ellipse cx={x} cy={y + 35.0} rx="27" ry="25"/>
    }
  </g>
}
