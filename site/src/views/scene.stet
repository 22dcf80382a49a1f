// Everything that's in the picture.
import ../doodle/layout { Layout }
import ../geometry/curve { coordinates }
import ../picture/patch { patches_of }
import ./braids { Braids }
import ./dog { Dog }
import ./walker { Hand, Walker }

pub view Scene(layout: Layout) {
  live patches = patches_of(layout)
  live at_hand = "translate({coordinates(layout.doodle.sheet.hand)})"

  // A dog that's lower on the page is nearer, so it's drawn later.
  live dogs = layout.doodle.dogs().sorted_by(leash => layout.place_of(leash)?.y else 0.0)

  <g transform={@at_hand}><Walker dogs={@dogs.size}/></g>
  <Braids patches={@patches}/>
  <g class="hand" transform={@at_hand}><Hand/></g>
  for leash in @dogs {
    place = layout.place_of(leash) else continue
    <g class="dog dog-{leash.name}" transform="translate({coordinates(place)})">
      <Dog leash={leash}/>
    </g>
  }
}
