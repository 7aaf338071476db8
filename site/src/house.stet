// The tablet house, where a pupil finds all their exercises and homework.
import icons { Icon }
import widgets/dialog { Dialog }
import widgets/tabs
import ./address
import ./exercises { Grade }
import ./game
import ./racks { ExerciseRack, HomeworkRack, Tally }

type Room = exercises(Grade) | homework

const rooms: List<Room> = Grade.all.map(grade => Room.exercises(grade)) + [Room.homework]

pub view TabletHouse(on.close) {
  var room: Room = match address.source {
    :exercise(current) => :exercises(current.grade)
    :homework => :homework
    else => :exercises(:easy)
  }

  <Dialog class="house" aria-labelledby="house-title" on.close={on.close()}>
    <header>
      <h2 id="house-title" tabindex="-1" autofocus>"The tablet house"</h2>
      <button class="ghost icon" aria-label="Close" on.click={on.close()}>
        <Icon name={icons.x}/>
      </button>
    </header>
    <tabs.Tabs
      id="rooms"
      aria-label="Your work"
      items={rooms}
      selected={@room}
      on.select={@room = value}
    >
      view label(labeled) {
        match labeled {
          :exercises(grade) => {
            <b>"{grade.label} "</b>
            <Tally lessons={grade.exercises().map(exercise => exercise.lesson)}/>
          }
          :homework => {
            <b>"Homework "</b>
            <small>"Yours and your friends’"</small>
          }
        }
      }
    </tabs.Tabs>
    <tabs.Panel id="rooms">
      match @room {
        :exercises(grade) => <ExerciseRack grade={grade} on.choose={on.close()}/>
        :homework => <HomeworkRack on.choose={on.close()}/>
      }
    </tabs.Panel>
  </Dialog>
}
