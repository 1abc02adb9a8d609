// The title, and beside it the story of the experiment that's under way.
import icons { Icon }

import ../bench
import ../rules/lessons { Lesson }

pub view Masthead() {
  <header id="top" class="masthead">
    <h1>"Gold in the Pan"</h1>
    <p aria-live="polite">
      match bench.lesson {
        some(lesson) => {
          <b>"{Int(lesson) + 1}. {lesson.title}. "</b>{lesson.story()}
        }
        none => "A good detector can still fill your pan with fool’s gold. Drag the gate, then make gold rarer."
      }
    </p>
    <div class="buttons">
      <button on.click={go_on()}>
        if bench.lesson is none {
          "Take the tour"
        } else if next() is none {
          "Finish"
        } else {
          "Next"
        }
        <Icon name={icons.arrow_right}/>
      </button>
      if bench.lesson is not none {
        <button class="icon ghost" aria-label="Leave the tour" on.click={bench.leave_lesson()}>
          <Icon name={icons.x}/>
        </button>
      }
    </div>
  </header>
}

fn next() -> Lesson? {
  current = bench.lesson else return Lesson.all.first()
  Lesson.all.get(Int(current) + 1)
}

fn go_on() {
  match next() {
    some(lesson) => bench.set_up(lesson)
    none => bench.leave_lesson()
  }
}
