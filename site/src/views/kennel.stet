// The dialog that shows all twelve dogs, to choose one for the lit dog's place.
import icons { Icon }
import widgets/dialog { Dialog }

import ../rules/leash { Leash }
import ../state/dialogs
import ../state/studio
import ../words
import ./dog { Portrait }

pub view Kennel(lit: Leash) {
  <Dialog class="kennel" aria-label="Change dog" on.close={dialogs.close_kennel()}>
    <header>
      <h2>"Who takes {lit.dog}’s place?"</h2>
      <button class="ghost icon" aria-label="Close" on.click={dialogs.close_kennel()}>
        <Icon name={icons.x}/>
      </button>
    </header>
    <ul>
      for leash in Leash.all {
        note = words.choice_note(studio.doodle, lit, leash)
        <li>
          <button
            class="plain leash-{leash.name}"
            aria-label="{words.full_name(leash)}, {leash.name} leash{if note == "" { "" } else { ", {note}" }}"
            aria-current={leash == lit}
            autofocus={leash == lit}
            on.click={dialogs.choose_dog(leash)}
          >
            <Portrait leash={leash} is_happy={leash == lit}/>
            <strong>{leash.dog}</strong>
            <span class="hue">{leash.name}</span>
            <small>{note}</small>
          </button>
        </li>
      }
    </ul>
  </Dialog>
}
