// A way ashore, and the vehicles that stand in it.
import ../rules/deck { is_aboard }
import ../rules/escape { Escape }
import ../rules/fleet { name_of }
import ../words { square_name }
import ./marks { Outline }
import ./track { center_of, path_of }

// This goes under the vehicles.
pub view EscapeFloor(escape: Escape) {
  for square in Set.of(escape.squares.filter(is_aboard)) key square {
    <rect
      class="needed"
      x={square.x * 100 + 3}
      y={square.y * 100 + 3}
      width="94"
      height="94"
      rx="7"
      data-square={square_name(square)}
    />
  }
}

// This goes over them, with a cross on each square where the way is blocked. A dashed spur
// leads to each corner that the vehicle would cut.
pub view EscapeMarks(escape: Escape) {
  if escape.layout.pose_of(escape.vehicle) is some(pose) { <Outline pose={pose}/> }
  for i, leg in escape.legs key i {
    <path class="way-edge" d={path_of(leg)}/>
    <path class="way" d={path_of(leg)}/>
    for step in 1..leg.size {
      corner = leg[step - 1].cut_corner(leg[step]) else continue
      <path class="swing" d="M{center_of(leg[step - 1].front).text()}L{center_of(corner).text()}"/>
    }
  }
  for blocker in escape.blockers {
    pose = escape.layout.pose_of(blocker) else continue
    <g data-blocker={name_of(blocker)}>
      <Outline class="blocker" pose={pose}/>
      for square in escape.squares_under(blocker) key square {
        <g class="clash" transform="translate({center_of(square).text()})">
          <circle r="19"/>
          <path d="M-7-7L7 7M7-7L-7 7"/>
        </g>
      }
    </g>
  }
}
