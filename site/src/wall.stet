// A drawing of a wall at each stage, which shows a buyer why the price goes up.
import ../../share/pricing { Stage }

// The drawing is wider than any box that it's in, and is cropped to fill that.
pub view Wall(stage: Stage) {
  <svg class="wall" viewBox="0 0 480 120" preserveAspectRatio="xMidYMax slice" aria-hidden="true">
    match stage {
      :open_walls => <Studs/>
      :closed_walls => <Drywall/>
      :painted => <Paint/>
    }
  </svg>
}

view Studs() {
  <rect class="sheathing" width="480" height="120"/>
  <path class="cable" d="M0 58 Q60 66 120 58 T240 58 T360 58 T480 58 M226 58 Q236 60 236 82"/>
  for stud in 0..12 {
    <rect class="timber" x={stud * 40 + 16} width="9" height="120"/>
  }
  <rect class="timber" y="111" width="480" height="9"/>
  <rect class="box" x="227" y="76" width="18" height="26" rx="2"/>
}

view Drywall() {
  <rect class="board" width="480" height="120"/>
  <rect class="tape" y="50" width="480" height="12"/>
  for stud in 0..12 {
    if stud % 3 == 1 {
      <rect class="tape" x={stud * 40 + 14} width="13" height="120"/>
    } else {
      for y in [24, 84, 108] {
        <circle class="tape" cx={stud * 40 + 20} cy={y} r="3.5"/>
      }
    }
  }
  <rect class="box" x="227" y="76" width="18" height="26" rx="2"/>
}

view Paint() {
  <rect class="paint" width="480" height="120"/>
  <rect class="trim" y="109" width="480" height="11"/>
  <rect class="trim" x="226" y="73" width="20" height="29" rx="3"/>
  <path class="slots" d="M233 79v5 M239 79v5 M233 91v5 M239 91v5"/>
}
