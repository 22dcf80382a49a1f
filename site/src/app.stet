import ./doodle/layout { Layout }
import ./doodle/sample { sample }
import ./views/scene { Scene }

live layout = Layout.of(sample(:wide))

view Page() {
  <main>
    <svg viewBox="0 0 1280 700" role="img" aria-label="The park"><Scene layout={@layout}/></svg>
  </main>
}
