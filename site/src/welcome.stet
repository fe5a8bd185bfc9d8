// What a visitor sees, at any address.
import ./layout { CrossingSign }
import ./sign_in { SignInForm }

// The heights of a made-up day, in percent, where 0 is a hole.
const sketch: List<Int> = [
  22, 38, 66, 92, 84, 58, 0, 0, 34, 30, 36, 42, 0, 38, 52, 70, 78, 100, 88, 0, 46, 30,
]

pub view Welcome() {
  <main class="welcome">
    <div class="stack">
      <CrossingSign/>
      <h1>"One Day of Traffic"</h1>
      <p>
        "Nobody can stand at the curb all day. Count for a quarter of an hour, and we'll stitch your count and your neighbors' into the case for a safer crossing."
      </p>
      <div class="sketch" aria-hidden="true">
        for i, height in sketch key i {
          if height == 0 {
            <span class="hatched"></span>
          } else {
            <span class="bar" style.height="{height}%"></span>
          }
        }
      </div>
    </div>
    <SignInForm/>
  </main>
}
