// The two melodies of a solved rack, drawn on the mat that its bells have left empty.
import ../rules/bell { Zone }
import ../rules/row { Row }
import ../sound/score { Beat, Part }
import ./wording { capital }

const parts: List<(Part, Text)> = [
  (:alone(:middle), "middle"), (:alone(:edge), "edge"), (:together, "together"),
]

// `x` and `y` are percentages of the space that a voice has.
data Head { key hook: Int, x: Int, y: Int, letter: u8 }

pub view Staff(row: Row, beat: Beat?) {
  <div class="staff" class.beside-decoy={row.rack.decoy is not none} aria-hidden="true">
    <div class="lines">
      for zone in Zone.all {
        <Voice heads={heads(row, zone)} zone={zone} beat={beat}/>
      }
    </div>
    <p>
      for (part, name) in parts key name { <span class.now={beat?.part == part}>{name}</span> }
    </p>
  </div>
}

view Voice(heads: [Head], zone: Zone, beat: Beat?) {
  <div class="voice {zone.name}">
    <svg viewBox="0 0 100 100" preserveAspectRatio="none">
      <polyline points={heads.map(head => "{head.x},{head.y}").join(" ")}/>
    </svg>
    for head in heads {
      <span
        class="head"
        class.sounding={beat is some(now) and now.strikes(head.hook, zone)}
        style.left="{head.x}%"
        style.top="{head.y}%"
      >
        {capital(head.letter)}
      </span>
    }
  </div>
}

// The bells are numbered from the lowest. Both voices have the same shape, a third apart.
fn heads(row: Row, zone: Zone) -> List<Head> {
  var found = List<Head>()
  for hook, held in row.hooks {
    id = held else continue
    x = (100 * hook + 50) / row.hooks.size
    y = 100 - 100 * id / (row.rack.bells.size - 1)
    found.push(Head { hook, x, y, letter: row.bell(id).letter(zone) })
  }

  found
}
