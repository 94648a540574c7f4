// The lessons that haven't ended, and then the past ones.
import icons { Icon }
import extra/data_table/pagination { Pagination }
import ../../src/timetable
import ./lesson_forms { AttendanceDialog, OfferDialog }
import ./lesson_list { LessonList }
import ./shell { Shell }

view LessonsScreen(edit page: Int = 1) at "/lessons" in Shell {
  live timetable = await Server.timetable.page(@page)
  var is_offering = false

  // This isn't kept in the lesson's row, which moves to the other list when it ends.
  var recording_id: Text? = none
  live recording = (@timetable.unended + @timetable.past).first_where(it => @recording_id == it.id)

  <title>"Lessons"</title>
  <header>
    <hgroup>
      <h1>"Lessons"</h1>
      <p>
        "Be shown a skill at the bench, while there's someone to show it. Times are German time."
      </p>
    </hgroup>
    if not @timetable.teachable.is_empty() {
      <button class="primary" on.click={@is_offering = true}>
        <Icon name={icons.plus}/>"Offer a lesson"
      </button>
    }
  </header>
  <div class="stack group unended">
    if @timetable.unended.is_empty() {
      <p class="empty">"No lesson is planned. Anyone who has a skill can offer one."</p>
    } else {
      <h2>"Coming up"</h2>
      <LessonList lessons={@timetable.unended} on.record={@recording_id = value}/>
    }
  </div>
  if not @timetable.past.is_empty() {
    <div class="stack group past">
      <h2>"Past lessons"</h2>
      <LessonList lessons={@timetable.past} on.record={@recording_id = value}/>
    </div>
  }
  if @timetable.page_count > 1 {
    <Pagination
      page={@timetable.number}
      page_count={@timetable.page_count}
      on.change={@page = value}
    />
  }
  if @recording is some(lesson) {
    <AttendanceDialog lesson={lesson} on.close={@recording_id = none}/>
  }
  if @is_offering {
    <OfferDialog skills={@timetable.teachable} on.close={@is_offering = false}/>
  }
}
