// An examiner's station, where they pick the student who is in front of them.
import icons { Icon }
import text_search
import widgets/tabs
import ../../src/marking { Candidate }
import ../../src/students { Student }
import ../../src/turns { Turn }
import ./addresses
import ./layout { BackLink, Shell }
import ./safety { SafetyBadge }
import ./unsaved_sheets

type Group = waiting | marked

view QueueScreen(id: Text, station_id: Text) at "/contests/{id}/marking/{station_id}" in Shell {
  live queue = await Server.marking.queue(id, station_id)
  var group = Group.waiting
  var search = ""
  live marked = @queue.candidates.count(it => it.is_marked)
  live shown = @queue.candidates.filter(
    it => it.is_marked == (@group is :marked) and matches(it, @search.trim())
  )
  live unsaved_ids = unsaved_sheets.students_at(id, station_id)
  live unsaved = @queue.candidates.filter(it => @unsaved_ids.has(it.student.id))

  <title>{@queue.title}</title>
  <div class="stack clipboard">
    <BackLink href="/contests/{id}">"Your stations"</BackLink>
    <h1>{@queue.title}</h1>
    if not @unsaved.is_empty() {
      <div class="alert warning stack unsaved">
        <hgroup>
          <h2>"Not saved"</h2>
          <p>
            "These sheets have changes that are only on this device. Open each, and save or discard it."
          </p>
        </hgroup>
        <ul>
          for candidate in @unsaved key candidate.student.id {
            <SheetLink contest_id={id} station_id={station_id} student={candidate.student}/>
          }
        </ul>
      </div>
    }
    <tabs.Tabs
      id="queue"
      aria-label="Students"
      items={Group.all}
      selected={@group}
      on.select={@group = value}
    >
      view label(tab) {
        if tab is :marked {
          "Marked ({@marked})"
        } else {
          "Waiting ({@queue.candidates.size - @marked})"
        }
      }
    </tabs.Tabs>
    <tabs.Panel id="queue" class="stack">
      <input
        type="search"
        aria-label="Name or number"
        placeholder="Name or number"
        data-never-store=""
        value={edit @search}
      />
      if @shown.is_empty() {
        <p class="empty">
          if @search.is_blank() { "Nobody is {@group.name}." } else { "Nobody here matches that." }
        </p>
      }
      <ul class="queue">
        for candidate in @shown key candidate.student.id {
          <CandidateRow
            contest_id={id}
            station_id={station_id}
            candidate={candidate}
            examiners={@queue.examiners}
          />
        }
      </ul>
    </tabs.Panel>
  </div>
}

fn matches(candidate: Candidate, search: Str) -> Bool {
  search.to_int() == candidate.student.number
    or text_search.contains(candidate.student.name, search)
}

view CandidateRow(contest_id: Text, station_id: Text, candidate: Candidate, examiners: Int) {
  <SheetLink contest_id={contest_id} station_id={station_id} student={candidate.student}>
    view note() {
      if examiners > 1 {
        <small class="muted">"{candidate.mark_count} of {examiners} marked"</small>
      }
    }
    if candidate.my_sheet is some(sheet) {
      <SafetyBadge missed={sheet.missed_steps.size}/>
      <strong class="number">"{sheet.mark}"</strong>
    } else if candidate.is_marked and examiners == 1 {
      <small class="muted">"By a colleague"</small>
    }
  </SheetLink>
}

// `note` goes below the student's name, and its children go after it.
view SheetLink(
  contest_id: Text,
  station_id: Text,
  student: Student,
  note: view(),
  children: view(),
) {
  <li>
    <a href={addresses.sheet(Turn { contest_id, student_id: student.id, station_id })}>
      <span class="bib">"{student.number}"</span>
      <span class="who"><b>{student.name}</b>note()</span>
      children()
      <Icon name={icons.chevron_right}/>
    </a>
  </li>
}
