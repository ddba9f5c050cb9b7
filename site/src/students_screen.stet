// Where a chief enters students, and withdraws those who can't take part.
import extra/data_table { DataTable }
import ../../share/naming
import ../../src/contests
import ../../src/people
import ../../src/students { Entrant }
import ./contest_frame { ContestFrame }
import ./layout { PersonName }
import ./people_picker { PeoplePicker }

view StudentsScreen(id: Text) at "/contests/{id}/students" in ContestFrame {
  live students = await Server.students.list(id)
  live contest = await Server.contests.one(id)
  live others = await Server.people.outside(id)
  live withdrawn = @students.count(student => student.is_withdrawn)
  live columns = [
    data_table.column("name", "Student"),
    data_table.column("email", "Email", cell_class: "wrap email"),
    data_table.column("number", "Number"),
    data_table.column("is_withdrawn", "Status"),
    data_table.actions_column("Withdraw or reinstate", width: 130),
  ]
  live table = data_table.table(@students, student => student.id, @columns, default_sort: "number")

  <hgroup>
    <h2>"Students"</h2>
    <p>"{@students.size - @withdrawn} competing, {@withdrawn} withdrawn"</p>
  </hgroup>
  if not @contest.stage.has_opened_stations() {
    <PeoplePicker
      label="Choose students to enter"
      button="Enter students"
      people={@others.filter(person => person.role is :student)}
      on.add={await Server.students.add(id, value)}
    />
  }
  <DataTable
    table={@table}
    label="Entries"
    class="entries"
    empty="Nobody has entered yet. Students can also enter by themselves."
  >
    view cell(student, field) {
      match field {
        "name" => <PersonName name={student.name}/>
        "email" => "{student.email else "Invitation cancelled"}"
        "number" => "{student.number}"
        "is_withdrawn" if student.is_withdrawn => <span class="status">"Withdrawn"</span>
        "is_withdrawn" => <span class="status success">"Competing"</span>
        else => if @contest.stage is not :released {
          <WithdrawButton contest_id={id} student={student}/>
        }
      }
    }
  </DataTable>
}

view WithdrawButton(contest_id: Str, student: Entrant) {
  live verb = if student.is_withdrawn { "Reinstate" } else { "Withdraw" }

  <button
    class="ghost small"
    aria-label="{@verb} {naming.student(student.name, student.number)}"
    on.click={await Server.students.set_withdrawn(contest_id, student.id, not student.is_withdrawn)}
  >
    {@verb}
  </button>
}
