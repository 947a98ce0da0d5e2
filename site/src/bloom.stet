// Drawings of a rose at each stage. A bloom is about 48 units across, and centered on the origin.
import ../../share/stem { Color, Stage }

pub view BloomIcon(stage: Stage, color: Color) {
  <svg class="bloom-icon" viewBox="-27 -27 54 54" aria-hidden="true">
    <Bloom stage={stage} color={color}/>
  </svg>
}

pub view Bloom(stage: Stage, color: Color) {
  <g class="bloom {stage.name} {color.name}">
    match stage {
      :bud => <Bud/>
      :perfect => <HighCenter/>
      :full => <WideOpen/>
      :blown => <Blown/>
    }
  </g>
}

view Bud() {
  <path class="shaded" d="M0 -20C9 -12 11 4 7 13Q0 20 -7 13C-11 4 -9 -12 0 -20Z"/>
  <path d="M-6 -13C-12 0 -11 16 0 18C6 16 8 12 8 8C2 4 -4 -4 -6 -13Z"/>
  <path class="lit" d="M7 -10C12 2 10 16 0 18C-2 8 2 -2 7 -10Z"/>
  <path
    class="sepal"
    d="M0 22C-10 19 -13 10 -13 1C-9 10 -5 14 0 15C5 14 9 10 13 1C13 10 10 19 0 22Z"
  />
}

view HighCenter() {
  <path class="sepal" d="M0 14L-15 24Q-6 25 0 21Q6 25 15 24Z"/>
  <path d="M0 18C-14 18 -24 6 -24 -6C-17 -12 -8 -8 0 0C8 -8 17 -12 24 -6C24 6 14 18 0 18Z"/>
  <path class="shaded" d="M-11 -16Q0 -26 11 -16L11 4Q0 14 -11 4Z"/>
  <path class="lit" d="M-7 -16Q0 -22 7 -16Q2 -10 -3 -14Q0 -18 3 -16"/>
  <path class="lit" d="M-16 -15C-6 -12 4 -4 8 16C-6 22 -18 8 -16 -15Z"/>
  <path d="M16 -15C6 -12 -3 -2 -6 17C8 21 18 8 16 -15Z"/>
  <path class="lit" d="M-18 5Q-8 0 0 5Q8 0 18 5Q12 20 0 20Q-12 20 -18 5Z"/>
}

const petal = "M0 0C-17 -8 -17 -23 -5 -24Q0 -22 5 -24C17 -23 17 -8 0 0Z"

view WideOpen() {
  for i in 0..5 { <path d={petal} transform="rotate({72 * i})"/> }
  for i in 0..5 {
    <path class="lit" d={petal} transform="rotate({72 * i + 36}) scale(.74)"/>
  }
  for i in 0..5 { <path d={petal} transform="rotate({72 * i}) scale(.48)"/> }
  <circle class="stamens" r="4.5"/>
}

view Blown() {
  for angle in [100, 175, 255] {
    <path d={petal} transform="rotate({angle}) scale(.72 .95)"/>
  }
  <path d={petal} transform="translate(-4 -3) rotate(-35) scale(.4 .6)"/>
  <circle class="stamens" r="5.5"/>
}
