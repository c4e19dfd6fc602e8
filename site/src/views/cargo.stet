// An isometric drawing of a shipment, to scale, beside a person. Its unit is the centimeter.
import ../rules/shipment { Dimensions, Lot }
import ../rules/story { packaging }

const person_height = 170.0
const space_between_lots = 22.0
const space_between_pieces = 2

data Spot { x: F64, y: F64 }

// A piece's corner that's farthest from the viewer, in the room.
data Corner { along: Int, across: Int, up: Int }

fn project(corner: Corner) -> Spot {
  (along, across) = (F64(corner.along), F64(corner.across))
  Spot { x: (along - across) * 0.866, y: (along + across) / 2.0 - F64(corner.up) }
}

// Up to three pieces stand in one row, and more in two. They come in the order that they're
// painted, from the back and from the floor.
fn stack(lot: Lot) -> List<Corner> {
  Dimensions { length, width, height } = lot.dimensions()
  per_layer = if lot.count <= 3 { 2 } else { 4 }
  List.filled_by(lot.count, i => Corner {
    along: i % 2 * (length + space_between_pieces),
    across: i % per_layer / 2 * (width + space_between_pieces),
    up: i / per_layer * height,
  })
}

// A stack's extent on the page, from its first piece's far corner.
data Bounds { left: F64, right: F64, top: F64, bottom: F64 }

fn bounds(lot: Lot) -> Bounds {
  Dimensions { length, width, height } = lot.dimensions()
  spots = stack(lot).map(project)
  near = project(Corner { along: length, across: width, up: 0 })
  Bounds {
    left: (spots.map(it => it.x).min() else 0.0) - F64(width) * 0.866,
    right: (spots.map(it => it.x).max() else 0.0) + F64(length) * 0.866,
    top: (spots.map(it => it.y).min() else 0.0) - F64(height),
    bottom: (spots.map(it => it.y).max() else 0.0) + near.y,
  }
}

fn room_for(lots: [Lot]) -> F64 {
  lots.sum(lot => bounds(lot).right - bounds(lot).left + space_between_lots)
}

pub view Cargo(lots: [Lot]) {
  height = max(person_height, lots.map(lot => bounds(lot).bottom - bounds(lot).top).max() else 0.0)
  width = room_for(lots) + 50.0

  <svg
    class="cargo"
    viewBox="-4 {-height - 4.0} {width + 8.0} {height + 8.0}"
    role="img"
    aria-label="The shipment beside a person, to scale"
  >
    for i, lot in lots key i {
      <g
        class={packaging(lot).name}
        transform="translate({room_for(lots[..i]) - bounds(lot).left} {-bounds(lot).bottom})"
      >
        for j, corner in stack(lot) key j { <Piece size={lot.dimensions()} at={project(corner)}/> }
      </g>
    }
    <g class="person" transform="translate({room_for(lots) + 25.0} {-person_height})">
      <circle cy="11" r="11"/>
      <path d="M-11 26h22q12 0 12 12v50a4 4 0 0 1-8 0v-44h-1v120a6 6 0 0 1-12 0v-68h-4v68a6 6 0 0 1-12 0v-120h-1v44a4 4 0 0 1-8 0v-50q0-12 12-12z"/>
    </g>
  </svg>
}

// Each face is drawn flat, at its real size, and then sheared into place.
view Piece(size: Dimensions, at: Spot) {
  (length, width, height) = (F64(size.length), F64(size.width), F64(size.height))
  tape = width / 7.0

  <g class="piece" transform="translate({at.x} {at.y - height})">
    <g transform="matrix(0.866 0.5 -0.866 0.5 0 0)">
      <rect class="lid" width={length} height={width}/>
      <rect class="tape" y={3.0 * tape} width={length} height={tape}/>
    </g>
    <g transform="matrix(0.866 0.5 0 1 {-0.866 * width} {width / 2.0})">
      <rect class="side" width={length} height={height}/>
      <rect
        class="sticker"
        x={length * 0.12}
        y={height * 0.2}
        width={length * 0.3}
        height={height * 0.25}
      />
    </g>
    <g transform="matrix(-0.866 0.5 0 1 {0.866 * length} {length / 2.0})">
      <rect class="front" width={width} height={height}/>
      <rect class="tape" x={3.0 * tape} width={tape} height={height * 0.3}/>
    </g>
  </g>
}
