import icons { Icon }

import ../state/commands { Command }
import ../state/reshaping
import ../state/spotlight

pub view Toolbar() {
  <div class="toolbar">
    <Tool command={:undo} class="ghost icon"><Icon name={icons.undo_2}/></Tool>
    <Tool command={:redo} class="ghost icon"><Icon name={icons.redo_2}/></Tool>
    <Tool command={:save} class="ghost icon"><Icon name={icons.download}/></Tool>
    <Tool command={:counts} class="ghost" aria-pressed={commands.shows_counts}>
      <Icon name={icons.hash}/>
    </Tool>
    <Tool command={:reshape} class="ghost" aria-pressed={reshaping.is_on}>
      <Icon name={icons.spline}/>
    </Tool>
    <Tool command={:add_dog} class="ghost"><Icon name={icons.dog}/></Tool>
    <Tool command={:surprise} class="ghost"><Icon name={icons.dices}/></Tool>
    <Tool command={:earlier} class="ghost" aria-haspopup="dialog"><Icon name={icons.images}/></Tool>
    <Tool command={:start_over} class="primary"><Icon name={icons.pencil_line}/></Tool>
  </div>
}

view Tool(command: Command, children: view(), ...button) {
  <button
    aria-label={command.label}
    data-tip={command.label}
    disabled={not commands.is_available(command)}
    on.click={commands.run(command)}
    ...
  >
    children()
    <span class="label">{command.label}</span>
  </button>
}

// What can be done with the lit dog or the selected stretch. These take the title's place, since
// anywhere on the picture they could cover a dog.
pub view Offers() {
  <div class="offers">
    if spotlight.chosen is some(leash) {
      <Offer command={:send_home} label="Send {leash.dog} home"><Icon name={icons.house}/></Offer>
      <Offer command={:change_dog} aria-haspopup="dialog"><Icon name={icons.paw_print}/></Offer>
    } else if spotlight.selected is not none {
      <Offer command={:cut}><Icon name={icons.scissors}/></Offer>
    }
  </div>
}

// It has its command's label, unless it's given one that names a dog.
view Offer(command: Command, children: view(), label: Str? = none, ...button) {
  <button on.click={commands.run(command)} ...>
    children()
    {label else command.label}
  </button>
}
