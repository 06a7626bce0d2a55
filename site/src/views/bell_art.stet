// The drawing of a bell, after the yongzhong of the Zhou dynasty: a long shank, rows of bosses, and
// an arched mouth.
import ../chime { Blow }
import ../rules/bell { Bell, Zone }
import ./wording { capital }

const body = "M 24 36 Q 50 31 76 36 C 82 70 90 110 96 148 Q 50 118 4 148 C 10 110 18 70 24 36 Z"
const shank = "M 45.5 9 H 54.5 L 57 35 H 43 Z"

// The page draws this once, and every bell refers to it.
pub view Bronze() {
  <svg class="paints" aria-hidden="true">
    <linearGradient id="bronze">
      <stop offset="0" stop-color="#3d2c17"/>
      <stop offset="0.2" stop-color="#8c6a34"/>
      <stop offset="0.38" stop-color="#c9a05a"/>
      <stop offset="0.62" stop-color="#86652f"/>
      <stop offset="1" stop-color="#33291a"/>
    </linearGradient>
    <linearGradient id="patina" x1="0.2" y1="0" x2="0.6" y2="1">
      <stop offset="0" stop-color="#4f9a82" stop-opacity="0.65"/>
      <stop offset="0.5" stop-color="#4f9a82" stop-opacity="0.08"/>
      <stop offset="1" stop-color="#2f6f5e" stop-opacity="0.4"/>
    </linearGradient>
    <radialGradient id="boss" cx="0.35" cy="0.3">
      <stop offset="0" stop-color="#f0d596"/>
      <stop offset="1" stop-color="#54411f"/>
    </radialGradient>
  </svg>
}

// `bell` is as it was cast. Each letter keeps its element, so that it slides when the bell is
// turned.
pub view Picture(bell: Bell, is_turned: Bool, blows: [Blow]) {
  // A CSS animation starts over only if its name changes, so blows take two swings in turn.
  live swing = blows.last().map(blow => blow.count % 2)

  <svg
    class="picture"
    class.swing-left={@swing == 0}
    class.swing-right={@swing == 1}
    viewBox="0 0 100 150"
    aria-hidden="true"
  >
    <Casting/>
    for blow in blows {
      <g class="ripples {blow.zone.name} at-{blow.zone.name}"><circle r="20"/><circle r="20"/></g>
    }
    <circle class="spot middle" cx="50" cy="100" r="20"/>
    <circle class="spot edge" cx="81" cy="125" r="16"/>
    <Letter letter={bell.middle} zone={if is_turned { :edge } else { :middle }}/>
    <Letter letter={bell.edge} zone={if is_turned { :middle } else { :edge }}/>
  </svg>
}

pub view Outline() {
  <svg class="picture outline" viewBox="0 0 100 150" aria-hidden="true">
    <path d={shank}/>
    <path d={body}/>
  </svg>
}

view Letter(letter: u8, zone: Zone) {
  <text class="letter at-{zone.name}">{capital(letter)}</text>
}

view Casting() {
  <path class="hollow" d="M 4 148 Q 50 112 96 148 Q 50 133 4 148 Z"/>
  <circle class="loop" cx="50" cy="5.5" r="4"/>
  <path class="metal" d={shank}/>
  <rect class="metal" x="40.5" y="23" width="19" height="5" rx="2.5"/>
  <path class="metal" d={body}/>
  <path fill="url(#patina)" d={body}/>
  <path class="engraving" d="M 25 41 H 75 L 81 77 H 19 Z M 45 41 L 43.5 77 M 55 41 L 56.5 77"/>
  <path class="engraving" d="M 23 53 H 44.5 M 55.5 53 H 77 M 21 65 H 44 M 56 65 H 79"/>
  <path class="engraving" d="M 48 47 h 4 v 5 h -4 v 5 h 4 v 5 h -4 v 5 h 4 v 5 h -4"/>
  <path class="engraving" d="M 12 136 l 2 -14 h 13 v 8 h -8 v -4 h 4"/>
  for tier in 0..3 {
    for column in [-3, -2, -1, 1, 2, 3] {
      side = if column < 0 { -1.0 } else { 1.0 }
      offset = side * 3.0 + F64(column) * (6.3 + F64(tier) * 0.6)
      <circle fill="url(#boss)" cx={50.0 + offset} cy={47 + tier * 12} r="2.7"/>
    }
  }
}
