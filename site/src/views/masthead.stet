// The title, and beside it the story of the experiment that's under way, or a link's question.
import icons { Icon }

import ../bench
import ../rules/lessons { Lesson }

pub view Masthead() {
  <header id="top" class="masthead">
    <h1>"Gold in the Pan"</h1>
    <div class="story">
      <p aria-live="polite">
        if bench.lesson is some(lesson) {
          <b>"{Int(lesson) + 1}. {lesson.title}. "</b>{lesson.story()}
        } else if bench.linked is none {
          "A good detector can still fill your pan with fool’s gold. Drag the gate, then make gold rarer."
        } else if not bench.question.is_blank() {
          <span class="question" dir="auto">{bench.question}</span>
        }
      </p>
      if bench.linked is not none {
        <button on.click={bench.start_again()}><Icon name={icons.rotate_ccw}/>"Start again"</button>
      }
    </div>
    <div class="buttons">
      <button on.click={go_on()}>
        if bench.lesson is none {
          "Take the tour"
        } else if next() is none {
          "Finish"
        } else {
          "Next"
        }
        <Icon name={icons.arrow_right}/>
      </button>
      if bench.lesson is not none {
        <button class="icon ghost" aria-label="Leave the tour" on.click={bench.leave_lesson()}>
          <Icon name={icons.x}/>
        </button>
      }
    </div>
  </header>
}

fn next() -> Lesson? {
  current = bench.lesson else return Lesson.all.first()
  Lesson.all.get(Int(current) + 1)
}

fn go_on() {
  match next() {
    some(lesson) => bench.set_up(lesson)
    none => bench.leave_lesson()
  }
}
