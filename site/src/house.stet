// The tablet house, where a pupil finds all their exercises and homework.
import icons { Icon }
import router
import widgets/dialog { Dialog }
import widgets/tabs
import ./exercises { Difficulty }
import ./game
import ./progress
import ./racks { ExerciseRack }

pub var is_open = false

pub fn open() { @is_open = true }

task close_when_the_address_changes {
  restart on router.url

  @is_open = false
}

pub view TabletHouse() {
  if @is_open { <Rooms on.close={@is_open = false}/> }
}

view Rooms(on.close) {
  var room: Difficulty = if game.source is :exercise(current) { current.difficulty } else { :easy }

  <Dialog class="house" aria-labelledby="house-title" on.close={on.close()}>
    <header>
      <h2 id="house-title" tabindex="-1" autofocus>"The tablet house"</h2>
      <button class="ghost icon" aria-label="Close" on.click={on.close()}>
        <Icon name={icons.x}/>
      </button>
    </header>
    <tabs.Tabs
      id="rooms"
      aria-label="Your work"
      items={Difficulty.all}
      selected={@room}
      on.select={@room = value}
    >
      view label(difficulty) {
        <b>"{difficulty.label} "</b>
        <small class="tally">
          {progress.tally(
            difficulty.exercises().map(exercise => game.standing_of(exercise.lesson))
          )}
        </small>
      }
    </tabs.Tabs>
    <tabs.Panel id="rooms"><ExerciseRack difficulty={@room} on.choose={on.close()}/></tabs.Panel>
  </Dialog>
}
