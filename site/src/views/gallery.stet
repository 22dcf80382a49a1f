// The dialog that shows the earlier doodles, to choose one from.
import icons { Icon }
import widgets/dialog { Dialog }

import ../doodle/doodle { Doodle }
import ../doodle/layout { Layout }
import ../geometry/curve { coordinates }
import ../picture/cord { whole_leash }
import ../picture/frame { Frame }
import ../state/dialogs
import ../state/earlier
import ./dog { Dog }
import ./walker { Hand, Walker }

pub view Gallery() {
  <Dialog class="gallery" aria-label="Earlier doodles" on.close={dialogs.close_gallery()}>
    <header>
      <h2>"Earlier doodles"</h2>
      <button class="ghost icon" aria-label="Close" on.click={dialogs.close_gallery()}>
        <Icon name={icons.x}/>
      </button>
    </header>
    if earlier.doodles.is_empty() { <p>"There are none now."</p> }
    <ol>
      for index, doodle in earlier.doodles key index {
        dogs = doodle.dogs().size.with_noun("dog", "dogs")
        <li>
          <button
            class="plain"
            aria-label="Doodle {index + 1}, with {dogs}"
            autofocus={index == 0}
            on.click={dialogs.choose_doodle(doodle)}
          >
            <Thumbnail doodle={doodle}/>
            {dogs}
          </button>
        </li>
      }
    </ol>
  </Dialog>
}

// It's too small to show which strand is on top, so each leash is one path, which is much quicker.
view Thumbnail(doodle: Doodle) {
  live layout = Layout.of(doodle)
  live at_hand = "translate({coordinates(doodle.sheet.hand)})"

  <svg viewBox={Frame.around(@layout).view_box()} aria-hidden="true">
    <g transform={@at_hand}><Walker dogs={doodle.dogs().size}/></g>
    for leash in doodle.dogs() {
      path = whole_leash(@layout, leash)
      <g class="thread leash-{leash.name}">
        <path class="outline" d={path}/>
        <path class="color" d={path}/>
      </g>
    }
    <g transform={@at_hand}><Hand/></g>
    for leash in @layout.dogs_back_to_front() {
      collar = @layout.place_of(leash) else continue
      <g transform="translate({coordinates(collar)})"><Dog leash={leash}/></g>
    }
  </svg>
}
