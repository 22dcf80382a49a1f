import ./doodle/layout { Layout }
import ./doodle/sample { sample }
import ./picture/patch { patches_of }
import ./views/braids { Braids }

live patches = patches_of(Layout.of(sample(:wide)))

view Page() {
  <main>
    <svg viewBox="0 0 1280 700" role="img" aria-label="The park"><Braids patches={@patches}/></svg>
  </main>
}
