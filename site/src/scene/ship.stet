// The ferry, and the water and quays round her. A square of the deck is 100 units wide, and the
// deck's top left corner is the origin.
import ../rules/deck { Deck, Ramp, columns, rows, stern_ramp }
import ../rules/geometry { Square }
import ../words { column_name }

// There's more room on the side where the exit is. The layouts in app.css are worked out from this
// box's size and middle, so change them with it.
pub fn view_box(ferry: Deck) -> Text {
  "-215 {if ferry.exit_ramp().side == :north { -225 } else { -95 }} 1265 920"
}

// The ferry lies at the stern quay while she loads, and alongside the pier once she has crossed.
pub view Ship(ferry: Deck, has_crossed: Bool) {
  <g class.crossed={has_crossed}>
    <Sea/>
    <g class="departure">
      <g transform={facing(stern_ramp)}><Quay ramp={stern_ramp}/></g>
    </g>
    <g class="arrival">
      <g transform={facing(ferry.exit_ramp())}><Quay ramp={ferry.exit_ramp()}/></g>
    </g>
    <ExitSign ramp={ferry.exit_ramp()}/>
    <Hull name={ferry.name}/>
    <Floor ferry={ferry}/>
    <g transform={facing(stern_ramp)}>
      <Gangway ramp={stern_ramp} is_down={not has_crossed} is_exit={false}/>
    </g>
    <g transform={facing(ferry.exit_ramp())}>
      <Gangway ramp={ferry.exit_ramp()} is_down={has_crossed} is_exit={true}/>
    </g>
  </g>
}

// A small picture of a ferry by herself.
pub view Plan(ferry: Deck) {
  <svg viewBox="-110 -170 1210 940" aria-hidden="true">
    <Hull name={ferry.name}/>
    <Floor ferry={ferry}/>
    <g transform={facing(ferry.exit_ramp())}>
      <Gangway ramp={ferry.exit_ramp()} is_down={true} is_exit={true}/>
    </g>
  </svg>
}

// Ramps and quays are drawn as if they led north from the origin, and this moves them into place.
fn facing(ramp: Ramp) -> Text {
  middle = (ramp.first_lane + ramp.last_lane + 1) * 50
  match ramp.side {
    :north => "translate({middle} 0)"
    :east => "translate({columns * 100} {middle}) rotate(90)"
    :south => "translate({middle} {rows * 100}) rotate(180)"
    :west => "translate(0 {middle}) rotate(-90)"
  }
}

fn half_width(ramp: Ramp) -> Int { (ramp.last_lane - ramp.first_lane + 1) * 50 }

view Sea() {
  <defs>
    <pattern id="waves" width="260" height="170" patternUnits="userSpaceOnUse">
      <path class="wave" d="M20 40q15 14 30 0q15 14 30 0M150 125q15 14 30 0q15 14 30 0"/>
    </pattern>
  </defs>
  <rect class="sea" x="-2000" y="-1500" width="6400" height="3600" fill="url(#waves)"/>
}

view Quay(ramp: Ramp) {
  half = half_width(ramp)

  <rect class="shadow" x="-2500" y="-1500" width="5000" height="1398"/>
  <rect class="quay" x="-2500" y="-1500" width="5000" height="1386"/>
  <path class="quay-edge" d="M-2500-122H2500"/>
  for x in [-1100, -900, -700, -500, -300, 300, 500, 700, 900, 1100] {
    <circle class="bollard" cx={x} cy="-156" r="13"/>
  }
  for x in [-half - 240, half + 170] { <Crates x={x}/> }
  <rect class="tarmac" x={-half - 8} y="-1500" width={2 * half + 16} height="1386"/>
  for lane in 1..half / 50 { <path class="lane-line" d="M{lane * 100 - half}-130V-1500"/> }
}

view Crates(x: Int) {
  <g transform="translate({x} -290)">
    <rect class="crate" x="-90" y="-10" width="150" height="62" rx="4"/>
    <rect class="crate other" x="-40" y="-82" width="150" height="62" rx="4"/>
    <path
      class="slats"
      d="M-65 0v42m25 0v-42m25 0v42m25 0v-42m25 0v42M-15-72v42m25 0v-42m25 0v42m25 0v-42m25 0v42"
    />
  </g>
}

// Marks the exit while it's still shut.
view ExitSign(ramp: Ramp) {
  middle = (ramp.first_lane + ramp.last_lane + 1) * 50

  <g
    class="exit-sign"
    transform="translate({middle} {if ramp.side == :north { -108 } else { 708 }})"
  >
    <rect x="-134" y="-26" width="268" height="52" rx="26"/>
    <text>"Exit opens here"</text>
  </g>
}

view Gangway(ramp: Ramp, is_down: Bool, is_exit: Bool) {
  half = half_width(ramp)

  <g class="gangway" class.down={is_down} class.exit={is_exit}>
    <g class="span">
      <rect class="plate" x={-half} y="-135" width={2 * half} height="135"/>
      for lane in 0..half / 50 {
        x = lane * 100 + 50 - half
        <path
          class="chevron"
          d={if is_exit { "M{x - 22}-58l22-22l22 22" } else { "M{x - 22}-80l22 22l22-22" }}
        />
      }
      <path class="rail" d="M{-half} 0V-135M{half} 0V-135"/>
    </g>
    <path class="sill" d="M{-half}-7H{half}"/>
    if is_exit {
      for lane in 0..half / 50 {
        <path class="exit-arrow" d="M{lane * 100 + 50 - half} 22l24 28h-14v28h-20v-28h-14z"/>
      }
    }
  </g>
}

view Hull(name: Str) {
  outline = "M-14-52H810Q984-40 1036 300Q984 640 810 652H-14Q-48 652-48 618V-18Q-48-52-14-52Z"

  <path class="wake" d={outline}/>
  <path class="shadow" d={outline} transform="translate(10 16)"/>
  <path class="hull" d={outline}/>
  <g transform="translate(22)"><Foredeck name={name}/></g>
}

view Foredeck(name: Str) {
  <path class="foredeck" d="M822-18Q938 30 984 300Q938 570 822 618Z"/>
  <path class="bridge" d="M834 130H882Q926 300 882 470H834Z"/>
  <path class="bridge-glass" d="M884 148Q922 300 884 452"/>
  <text class="ship-name" transform="translate(862 300) rotate(90)">{name.upper_ascii()}</text>
  for y in [72, 528] { <circle class="life-ring" cx="856" cy={y} r="16"/> }
  <circle class="bollard" cx="950" cy="300" r="11"/>
}

view Floor(ferry: Deck) {
  <rect class="floor" x="-6" y="-6" width={columns * 100 + 12} height={rows * 100 + 12} rx="10"/>
  for x in 0..columns {
    <text
      class="grid-name"
      x={x * 100 + 50}
      y={if ferry.exit_ramp().side == :north { 629 } else { -27 }}
    >
      {column_name(x)}
    </text>
    for y in 0..rows {
      if ferry.is_fixture(Square { x, y }) {
        <g transform="translate({x * 100 + 50} {y * 100 + 50})"><Funnel/></g>
      } else {
        <rect class="tile" x={x * 100 + 3} y={y * 100 + 3} width="94" height="94" rx="7"/>
      }
    }
  }
  for y in 0..rows {
    <text class="grid-name" x="825" y={y * 100 + 50}>"{y + 1}"</text>
  }
}

view Funnel() {
  <rect class="bridge" x="-46" y="-46" width="92" height="92" rx="14"/>
  <circle class="funnel" r="31"/>
  <circle class="flue" r="18"/>
}
