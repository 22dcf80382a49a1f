// Braids That Branch: the page's frame. README.md says where the rest is.
import widgets/tooltips { Tooltips }

import ./state/commands
import ./state/dialogs
import ./state/notices
import ./state/pen
import ./state/reshaping
import ./state/spotlight
import ./state/studio
import ./views/gallery { Gallery }
import ./views/kennel { Kennel }
import ./views/roster { Roster }
import ./views/stage { Stage }
import ./views/toolbar { Offers, Toolbar }
import ./words

view Page() {
  <main class="light" on.keydown={commands.press_key(event)}>
    <header>
      <h1>"Braids That Branch"</h1>
      <Toolbar/>
      <Offers/>
    </header>
    <div class="park"><Stage/></div>
    <footer><Status/><Roster/></footer>
    if dialogs.shows_gallery { <Gallery/> }
    if dialogs.dog_to_change is some(leash) { <Kennel lit={leash}/> }
    <Tooltips/>
  </main>
}

view Status() {
  <p role="status" class.refused={pen.drag?.snag is not none or notices.shown?.is_refusal == true}>
    if pen.drag?.snag is some(snag) {
      {words.snag_reason(snag)}
    } else if notices.shown is some(notice) {
      {notice.text}
    } else if spotlight.chosen is some(leash) {
      {words.trace(studio.layout.weave, leash)}
    } else if spotlight.selected is not none {
      {words.cut_offered(spotlight.leaving)}
    } else if reshaping.is_on {
      {words.reshaping_hint}
    } else {
      {words.hint(studio.doodle)}
    }
  </p>
}
