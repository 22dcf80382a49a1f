// A place for each of the twelve leashes, with its dog if it has one.
import ../rules/leash { Leash }
import ../state/spotlight
import ../state/studio
import ../words
import ./dog { Portrait }

pub view Roster() {
  <div class="roster" role="group" aria-label="The dogs">
    for leash in Leash.all {
      if studio.doodle.span_of(leash) is none {
        <span
          class="spare leash-{leash.name}"
          role="img"
          aria-label="A spare {leash.name} leash"
        ></span>
      } else {
        <button
          id="face-{leash.name}"
          class="plain leash-{leash.name}"
          aria-label={words.full_name(leash)}
          aria-pressed={spotlight.chosen == leash}
          data-tip={words.full_name(leash)}
          on.click={spotlight.touch(leash)}
          on.pointerenter={if not event.touch { spotlight.hover(leash) }}
          on.pointerleave={spotlight.hover(none)}
        >
          <Portrait leash={leash} is_happy={spotlight.lit == leash}/>
        </button>
      }
    }
  </div>
}
