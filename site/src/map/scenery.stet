// The parts of the map that aren't in the records: the river, the fields, the church and the
// railway.
import ../rules/years { Year }

const railway_opened = 1862
const station_moved = 1926
const river = "M-900 620 Q-300 710 -10 660 C120 640 170 700 330 684 S560 640 680 668 S880 720 1010 640 S1500 600 1900 620"
const railway = "M-500 -500 Q100 -90 380 -10 C520 30 640 22 740 36 C900 60 972 180 974 340 S960 560 1010 600 L1900 1300"

const trees: List<(Int, Int)> = [
  (52, 190), (72, 214), (40, 228), (66, 262), (228, 72), (250, 92), (222, 106), (356, 258),
  (384, 250), (412, 256), (440, 248), (468, 254), (830, 520), (856, 540), (822, 556), (882, 516),
  (850, 578), (890, 560), (70, 500), (48, 530), (84, 548), (866, 190), (888, 216), (854, 226),
  (400, 630), (432, 622), (520, 612),
]

pub view Land() {
  <g aria-hidden="true">
    <path class="field" d="M262 60 L640 72 L624 270 L252 292 Z"/>
    <path class="field" d="M284 446 L600 430 L592 616 L296 642 Z"/>
    <path class="field" d="M760 440 L930 476 L924 630 L752 640 Z"/>
    <path class="field" d="M808 104 L900 150 L940 300 L776 272 Z"/>
    <path class="field" d="M14 450 L120 440 L134 622 L14 628 Z"/>
    <path class="river" d={river}/>
    <text class="water-name" x="440" y="676" transform="rotate(-7 440 676)">"River Lark"</text>
    for at, (x, y) in trees key at { <circle class="tree" cx={x} cy={y} r={9 + at % 3}/> }
  </g>
}

pub view Landmarks(year: Year) {
  <g aria-hidden="true">
    <g transform="translate(143 100) rotate(-10)">
      <path class="landmark" d="M-38 -11 H8 V-22 H26 V-11 H42 V11 H26 V22 H8 V11 H-38 Z"/>
      <text class="place-name" y="-32">"St Anne’s"</text>
    </g>
    <path class="bridge" d="M650 640 v52 h32 v-52"/>
    <circle class="landmark" cx="190" cy="365" r="4"/>
    if year >= railway_opened {
      <path class="rail" d={railway}/>
      <path class="sleepers" d={railway}/>
      if year < station_moved {
        <rect class="landmark" x="704" y="40" width="60" height="20" transform="rotate(10 734 48)"/>
        <text class="place-name" x="800" y="26">"Station"</text>
      } else {
        <rect class="landmark" x="952" y="370" width="16" height="56"/>
        <text class="place-name" x="936" y="474">"Station"</text>
      }
    }
  </g>
}
