// Cars, vans and trailers, seen from above. Each part is drawn facing east, round the origin.
import ../rules/fleet { Kind, Vehicle, kind_of, number_of, owner_of }
import ./track { Point, Stance }

pub view Figure(vehicle: Vehicle, stance: Stance, ...g) {
  label = middle_of_roof(kind_of(vehicle), stance)

  <g class="vehicle {owner_of(vehicle).name}" ...>
    match kind_of(vehicle) {
      :car => <g transform={stance.transform(0.0, 1.0)}><Car/></g>
      :van => <g transform={stance.transform(0.0, 2.0)}><Van/></g>
      :trailer => {
        <g transform="{stance.transform(0.0, 0.6)} translate(30)"><Cab/></g>
        <g transform={stance.transform(1.0, 3.0)}><Container/></g>
      }
    }
    // The number stays upright, whichever way the vehicle faces.
    <text class="roof-number" x={label.x.to_fixed(0)} y={label.y.to_fixed(0)}>
      "{number_of(vehicle)}"
    </text>
  </g>
}

// This is measured between the axles, since a body leaves the track in a bend.
fn middle_of_roof(kind: Kind, stance: Stance) -> Point {
  (front_axle, rear_axle, share) = match kind {
    :car => (0.0, 1.0, 0.62)
    :van => (0.0, 2.0, 0.68)
    :trailer => (1.0, 3.0, 0.5)
  }

  stance.point_behind_nose(front_axle).toward(stance.point_behind_nose(rear_axle), share)
}

view Car() {
  <Wheels x={52}/>
  <Wheels x={-52}/>
  <rect class="mirror" x="24" y="-43" width="10" height="86" rx="4"/>
  <rect class="body" x="-88" y="-35" width="176" height="70" rx="27"/>
  <path class="glass" d="M-56-27H34Q52 0 34 27H-56Q-68 0-56-27Z"/>
  <rect class="roof" x="-44" y="-25" width="62" height="50" rx="11"/>
  <Lamps nose={80} tail={-85}/>
}

view Van() {
  <Wheels x={92}/>
  <Wheels x={-88}/>
  <rect class="mirror" x="84" y="-46" width="10" height="92" rx="4"/>
  <path
    class="body"
    d="M-130-38H110Q139-38 139-12V12Q139 38 110 38H-130Q-139 38-139 29V-29Q-139-38-130-38Z"
  />
  <path class="glass" d="M72-30H98Q110 0 98 30H72Z"/>
  <rect class="roof" x="-130" y="-30" width="204" height="60" rx="8"/>
  <path class="seam" d="M-112-20V20M-94-20V20M22-20V20M40-20V20M56-20V20"/>
  <Lamps nose={131} tail={-137}/>
}

view Cab() {
  <rect class="chassis" x="-84" y="-13" width="70" height="26" rx="8"/>
  <Wheels x={6}/>
  <rect class="mirror" x="12" y="-47" width="9" height="94" rx="4"/>
  <rect class="body" x="-36" y="-38" width="76" height="76" rx="14"/>
  <path class="glass" d="M8-30H24Q32 0 24 30H8Z"/>
  <rect class="roof" x="-29" y="-29" width="38" height="58" rx="7"/>
  <path class="headlamps" d="M36-27V-18M36 18V27"/>
}

view Container() {
  <Wheels x={-104}/>
  <Wheels x={-66}/>
  <rect class="body" x="-141" y="-40" width="295" height="80" rx="7"/>
  <rect class="roof" x="-133" y="-32" width="279" height="64" rx="3"/>
  for x in [-116, -98, -80, -62, -44, 44, 62, 80, 98, 116, 132] {
    <path class="seam" d="M{x}-25V25"/>
  }
  <path class="tail-lamps" d="M-140-30V-19M-140 19V30"/>
}

view Wheels(x: Int) {
  <rect class="chassis" x={x - 15} y="-42" width="30" height="84" rx="6"/>
}

view Lamps(nose: Int, tail: Int) {
  <path class="headlamps" d="M{nose - 2}-24L{nose + 2}-15M{nose - 2} 24L{nose + 2} 15"/>
  <path class="tail-lamps" d="M{tail + 2}-22L{tail}-14M{tail + 2} 22L{tail} 14"/>
}
