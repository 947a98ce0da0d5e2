// What a visitor sees in place of any screen.
import ../../share/stem { Color, Stem }
import ./sign_in { SignInForm }
import ./vase_drawing { VaseDrawing }

const colors: List<Color> = [:crimson, :pink, :apricot, :yellow, :red, :white]

const bouquet: List<Stem> = List.filled_by(colors.size, i => Stem {
  number: i + 1,
  variety: "Rose",
  color: colors[i],
  stage: :perfect,
})

pub view Welcome() {
  <main class="welcome">
    <div class="pitch">
      <VaseDrawing stems={bouquet} wanted={bouquet.size}/>
      <h1>"Rose Show Morning Guide"</h1>
      <p class="muted">
        "List what you've cut, and rank the classes that you care about. You'll see which stem goes in which vase, and what to move when a bloom opens too far."
      </p>
    </div>
    <SignInForm/>
  </main>
}
