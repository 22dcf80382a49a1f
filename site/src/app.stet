// Braids That Branch: the page's frame. README.md says where the rest is.
import ./state/pen
import ./state/studio
import ./views/stage { Stage }
import ./words

view Page() {
  <main class="light" on.keydown.escape={pen.cancel()}>
    <header>
      <h1>"Braids That Branch"</h1>
      <button class="primary" on.click={studio.start_over()}>"Start over"</button>
    </header>
    <Stage/>
    <footer><Status/></footer>
  </main>
}

view Status() {
  <p role="status" class.refused={studio.notice?.is_refusal == true}>
    if studio.notice is some(notice) { {notice.text} } else { {words.hint(studio.doodle)} }
  </p>
}
