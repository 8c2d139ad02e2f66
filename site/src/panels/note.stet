// The note that says why the way is blocked, and the thread that it hangs by from the mark.
import ../blockage { Blockage }
import ../note_layout { Hang, Thread }
import ../play
import ../words
import ../workshop

pub view NoteThread(thread: Thread) {
  <div
    class="thread"
    style.left="{thread.from.x.round()}px"
    style.top="{thread.from.y.round()}px"
    style.height="{thread.length.round()}px"
  ></div>
}

pub view Note(mark: Blockage, thread: Thread) {
  advice = words.advice_on(mark.reason)
  hang = Hang.of(mark, workshop.reach.valley(), play.view)

  <aside
    class="note"
    class.centered={hang is :centered}
    class.upstream={hang is :upstream(_)}
    class.downstream={hang is :downstream(_)}
    style.--thread="{thread.from.x.round()}px"
    style.--arm="{hang.arm().round()}px"
  >
    <p><strong>{advice.fault}</strong></p>
    <p>{advice.detail}</p>
    <p><em>{advice.remedy}</em></p>
  </aside>
}
