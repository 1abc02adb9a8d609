// The experiments to try, and a few words on why they turn out as they do.
import ../bench
import ../rules/lessons { Lesson }

fn begin(lesson: Lesson) {
  bench.set_up(lesson)
  Window.focus("stage")
  Window.scroll_to("top")
}

pub view Lessons() {
  <section class="lessons">
    <h2>"Six things to try"</h2>
    <ol>
      for lesson in Lesson.all {
        <li>
          <h3>{lesson.title}</h3>
          <p>{lesson.story()}</p>
          <button aria-label="Set it up: {lesson.title}" on.click={begin(lesson)}>
            "Set it up"
          </button>
        </li>
      }
    </ol>
  </section>
}

pub view Explanation() {
  <section class="explanation">
    <div>
      <h2>"Why the pan fools you"</h2>
      <p>
        "A detector’s false finds come from the pyrite, and its true finds come from the gold. "
        "When gold is rare, a small share of all that pyrite outnumbers a large share of the gold. "
        "The detector hasn’t changed, but what a find is worth has. Forgetting this is called the base rate fallacy."
      </p>
    </div>
    <div>
      <h2>"How to read the picture"</h2>
      <p>
        "The sluice stacks each pebble above its test score. Gold is round, and pyrite, or fool’s gold, is square. "
        "Equal scores always travel together, and a score that equals the cutoff goes downstream. "
        "The creek and the pan each zoom to fit their pebbles, so compare one with the other by their counts."
      </p>
    </div>
  </section>
}
