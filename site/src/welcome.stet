// What a visitor sees.
import ./hill { SmallHill, Strip }
import ./sign_in { SignInForm }

// The picture is of a made-up book, in tenths of a day.
const heights: List<Int> = [30, 45, 70, 50, 35, 60, 120, 65, 40, 55, 105, 50]
const chapters_walked = 4
const steep_from = 90

pub view Welcome() {
  live strips = List.filled_by(heights.size, index => Strip {
    height: heights[index],
    ground: if index < chapters_walked {
      :walked
    } else if heights[index] >= steep_from {
      :steep
    } else {
      :usual
    },
    tip: "",
  })

  <main class="welcome">
    <div class="stack">
      <h1>"The Slow Chapters"</h1>
      <p>
        "Every textbook has its hills. Report how long each chapter took, and see the hard climbs ahead at your own child's pace."
      </p>
      <SmallHill strips={@strips}/>
    </div>
    <SignInForm/>
  </main>
}
