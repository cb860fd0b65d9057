// The scenery behind a gate, and the textures that its wood is painted with.
import random
import ./gate { Frame }

// Drawn once on the page, for every picture to use.
pub view Textures() {
  <svg class="textures" aria-hidden="true">
    <defs>
      <pattern id="grain" width="4" height="1.7" patternUnits="userSpaceOnUse">
        <path d="M0 .12C1 .02 1.6 .26 2.6 .18S3.4 .16 4 .12M0 .36C.8 .3 1.5 .5 2.4 .44S3.5 .4 4 .36M0 .66C.7 .7 1 .52 1.7 .6S3 .6 4 .66M0 .9C.6 .86 1 1.12 1.7 1.04S3.2 .94 4 .9M.75 .8C1 .66 1.6 .7 1.9 .82C1.6 .96 1 .94 .75 .8M0 1.24C1 1.3 1.8 1.32 2.6 1.2S3.4 1.2 4 1.24M0 1.52C.9 1.58 1.9 1.5 2.7 1.46S3.5 1.49 4 1.52"/>
      </pattern>
      <pattern id="leaves" width="5" height="5" patternUnits="userSpaceOnUse">
        for i, leaf in leaves key i {
          <path
            class.lit={i % 3 == 0}
            transform="translate({leaf.x} {leaf.y}) rotate({leaf.angle})"
            d="M-.24 0Q0 -.22 .24 0Q0 .22 -.24 0"
          />
        }
      </pattern>
      <linearGradient id="sky" x1="0" y1="-5" x2="0" y2="1" gradientUnits="userSpaceOnUse">
        <stop offset="0" class="high"/>
        <stop offset="1" class="low"/>
      </linearGradient>
    </defs>
  </svg>
}

data Leaf { x: F64, y: F64, angle: Int }

const leaves = scatter_leaves()

// One leaf falls in each square of a lattice, so they look random and never bunch up.
fn scatter_leaves() -> List<Leaf> {
  var rng = random.new(7)
  List.filled_by(64, i => Leaf {
    x: 0.24 + F64(i % 8) * 0.6 + F64(rng.below(32)) / 100.0,
    y: 0.24 + F64(i / 8) * 0.6 + F64(rng.below(32)) / 100.0,
    angle: rng.below(180),
  })
}

// It reaches far past the view box, to fill a stage of any shape.
pub view Garden(frame: Frame) {
  live ground = F64(frame.height) + 1.6
  live middle = F64(frame.width) / 2.0
  live hedge =
    "M-30 -.2" + "q.6 -.75 1.3 -.1q.9 -.95 1.9 -.05q.5 -.5 1.1 .15".repeat(16) + "V30H-30Z"

  <g class="garden">
    <rect class="sky" x="-30" y="-30" width="68" height="32"/>
    <path class="hedge" d={@hedge}/>
    <path class="leaves" d={@hedge}/>
    <rect class="lawn" x="-30" y={@ground} width="68" height="30"/>
    <path class="gravel" d="M-1 {@ground}H{frame.width + 1}l9 12H-10Z"/>
    <Beyond width={F64(frame.width) + 2.4} height={@ground + 1.0}/>
    <Post x={-2.0} ground={@ground}/>
    <Post x={@middle * 2.0 + 1.2} ground={@ground}/>
  </g>
}

view Post(x: F64, ground: F64) {
  <g class="post" transform="translate({x} 0)">
    <circle cx="0.4" cy="-1.85" r="0.33"/>
    <rect y="-1.4" width="0.8" height={ground + 1.55} rx="0.05"/>
    <rect x="-0.1" y="-1.56" width="1" height="0.22" rx="0.06"/>
  </g>
}

// The garden that the gate hides until it swings open.
view Beyond(width: F64, height: F64) {
  <g class="beyond">
    <rect class="sky" x="-1.3" y="-1" width={width + 0.2} height={height}/>
    // This is drawn ten units square, and cropped to fit between the posts.
    <svg
      x="-1.2"
      y="-1"
      width={width}
      height={height + 0.03}
      viewBox="0 0 10 10"
      preserveAspectRatio="xMidYMax slice"
    >
      <circle class="sun" cx="6.6" cy="4.7" r="1.1"/>
      <path class="hill" d="M0 5.2Q2.5 4 5 5.3T10 5V10H0Z"/>
      <path class="lawn" d="M0 6.4Q4 5.3 10 6.3V10H0Z"/>
      <path class="gravel" d="M1 10Q6.5 7.6 5.4 6.6T5.8 5.85Q5.4 6.1 6.6 6.7T9 10Z"/>
      <path class="trunk" d="M3.8 6.6l.1 -1.8h.2l.1 1.8z"/>
      <path
        class="blossom"
        d="M3.1 5.1a.66 .66 0 0 1 0 -1.3a.92 .92 0 0 1 1.8 0a.66 .66 0 0 1 0 1.3z"
      />
      for i, leaf in leaves key i {
        (x, y) = (leaf.x * 2.0, 6.3 + leaf.y * 0.7)
        // The flowers keep off the path, which widens toward the gate.
        if (x - 5.6).abs() > 0.9 + leaf.y * 0.6 {
          <circle class="bloom-{i % 3}" cx={x} cy={y} r={0.05 + leaf.y * 0.022}/>
        }
      }
    </svg>
  </g>
}
