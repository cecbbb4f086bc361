// Draws the front of a building, in a box of 120 by 120.
import ../rules/facade { Facade, Style }

const ground = 110
const storey_height = 24
const bays: List<Int> = [34, 60, 86]

pub fn describe(facade: Facade) -> Text {
  storeys = facade.storeys.with_noun("storey", "storeys")
  "{facade.style.label}, {facade.wall.name}, {storeys}"
}

pub view Elevation(facade: Facade, is_print: Bool = false) {
  eaves = ground - 6 - facade.storeys * storey_height

  <svg
    class="elevation"
    class.print={is_print}
    viewBox="0 0 120 120"
    role="img"
    aria-label={describe(facade)}
  >
    if is_print { <Backdrop/> }
    <g class="building">
      <rect x="18" y={eaves} width="84" height={ground - eaves} fill={facade.wall.color}/>
      if facade.wall != :limewash {
        for y in (eaves + 4)..ground by 4 { <path class="course" d="M18 {y} h84"/> }
      }
      <g transform="translate(0 {eaves})" fill={facade.wall.color}><Roof kind={facade.style}/></g>
      for floor in 1..facade.storeys {
        <UpperFloor kind={facade.style} y={ground - 25 - floor * storey_height}/>
      }
      <GroundFloor kind={facade.style}/>
      <path d="M4 {ground} h112"/>
    </g>
  </svg>
}

view Backdrop() {
  <rect class="sky" width="120" height="120"/>
  <path
    class="foliage"
    d="M0 110 V62 q10 -14 18 0 q14 6 6 22 H98 q-4 -14 8 -16 q6 -12 14 -4 V110 Z"
  />
  <rect class="roadway" y={ground} width="120" height="10"/>
}

// A roof is drawn upward from the eaves, and what has no fill of its own takes the wall's.
view Roof(kind: Style) {
  match kind {
    :house | :shop => {
      <path d="M26 -8 v-13 h9 v13 M85 -8 v-13 h9 v13 M28 -21 v-3 M33 -21 v-3 M87 -21 v-3 M92 -21 v-3"/>
      <path class="slate" d="M15 0 L23 -13 H97 L105 0 Z"/>
    }
    :cottage => {
      <path d="M80 -14 v-13 h9 v13"/>
      <path class="thatch" d="M12 2 Q16 -20 32 -20 H88 Q104 -20 108 2 Z M21 -14 q39 7 78 0"/>
    }
    :villa => {
      <path d="M28 -8 v-15 h8 v15"/>
      <path class="tile" d="M14 0 L26 -15 H94 L106 0 Z"/>
      <path d="M68 1 L86 -23 L104 1"/>
      <path class="beam" d="M66 2 L86 -24 L106 2 M77 -11 h18 M86 -29 v18"/>
    }
    :inn => {
      <path class="tile" d="M14 0 L22 -16 H98 L106 0 Z"/>
      <path d="M18 0 L36 -22 L54 0 Z M66 0 L84 -22 L102 0 Z"/>
      <path class="beam" d="M18 0 L36 -22 L54 0 H66 L84 -22 L102 0 Z M36 0 v-22 M84 0 v-22"/>
    }
    :hall => {
      <path d="M13 0 L60 -24 L107 0 Z"/>
      <circle class="trim" cx="60" cy="-10" r="5"/>
    }
    :works => {
      <path d="M91 0 l1 -29 h7 l1 29"/>
      <path class="slate" d="M18 0 V-14 L42 0 V-14 L66 0 V-14 L90 0 Z"/>
    }
    :modern => <path class="trim" d="M16 0 v-4 h28 v-5 h32 v5 h28 v4 Z"/>
  }
}

view UpperFloor(kind: Style, y: Int) {
  if kind == :modern {
    <Glazing x={26} y={y + 2} width={68} height={11}/>
  } else {
    for middle in bays { <Glazing x={middle - 6} y={y}/> }
  }
}

view GroundFloor(kind: Style) {
  match kind {
    :shop => {
      <Glazing x={24} y={90} width={50} height={15}/>
      <rect class="door" x="81" y="90" width="13" height="20"/>
      <path class="trim" d="M20 81 h80 l4 9 H16 Z"/>
      <path class="awning" d="M21 85.5 h80"/>
    }
    :works => {
      <path class="door" d="M28 110 V94 q17 -16 34 0 v16 Z M45 86 v24"/>
      <Glazing x={74} y={88} width={18}/>
    }
    :modern => {
      <Glazing x={40} y={91} width={40} height={19}/>
      <rect class="door" x="30" y="85" width="60" height="5"/>
    }
    :house | :cottage | :villa | :inn | :hall => {
      <Glazing x={28} y={87}/>
      <Glazing x={80} y={87}/>
      <path class="door" d="M53 110 V92 a7 7 0 0 1 14 0 v18 Z"/>
    }
  }
  if kind == :hall {
    <path class="trim" d="M45 110 V84 h4 v26 Z M71 110 V84 h4 v26 Z M42 84 v-3 h36 v3 Z"/>
  }
  if kind == :inn {
    <path class="door" d="M102 81 h15 M107 81 v3 M114 81 v3 M105 84 h11 v12 h-11 Z"/>
  }
}

view Glazing(x: Int, y: Int, width: Int = 12, height: Int = 15) {
  <rect class="glass" x={x} y={y} width={width} height={height}/>
  <path
    class="bars"
    d="M{x + width / 2} {y + 1} v{height - 2} M{x + 1} {y + height / 2} h{width - 2}"
  />
}
