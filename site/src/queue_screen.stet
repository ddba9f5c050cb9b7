// An examiner's station, where they pick the student who is in front of them.
import drafts
import icons { Icon }
import text_search
import widgets/tabs
import ../../src/marking { Candidate }
import ./layout { BackLink, Shell }
import ./safety { SafetyBadge }

type Group = waiting | marked

view QueueScreen(id: Text, station_id: Text) at "/contests/{id}/marking/{station_id}" in Shell {
  live queue = await Server.marking.queue(id, station_id)
  var group = Group.waiting
  var search = ""
  live marked = @queue.candidates.count(it => it.is_marked)
  live shown = @queue.candidates.filter(
    it => it.is_marked == (@group is :marked) and matches(it, @search.trim())
  )
  live draft_paths = Set.of(drafts.on_other_screens().map(it => copy it.path))
  live unsaved = @queue.candidates.filter(
    it => @draft_paths.has("/contests/{id}/marking/{station_id}/{it.student.id}")
  )

  <title>{@queue.title}</title>
  <div class="stack clipboard">
    <BackLink href="/contests/{id}">"Your stations"</BackLink>
    <h1>{@queue.title}</h1>
    if not @unsaved.is_empty() {
      <div class="alert warning stack unsaved">
        <hgroup>
          <h2>"Not saved"</h2>
          <p>
            "These sheets have changes that are only on this device. Open each, and save or discard it."
          </p>
        </hgroup>
        <ul>
          for candidate in @unsaved key candidate.student.id {
            <li>
              <a href="/contests/{id}/marking/{station_id}/{candidate.student.id}">
                <span class="bib">"{candidate.student.number}"</span>
                <span class="who"><b>{candidate.student.name}</b></span>
                <Icon name={icons.chevron_right}/>
              </a>
            </li>
          }
        </ul>
      </div>
    }
    <tabs.Tabs
      id="queue"
      aria-label="Students"
      items={Group.all}
      selected={@group}
      on.select={@group = value}
    >
      view label(tab) {
        if tab is :marked {
          "Marked ({@marked})"
        } else {
          "Waiting ({@queue.candidates.size - @marked})"
        }
      }
    </tabs.Tabs>
    <tabs.Panel id="queue" class="stack">
      <input
        type="search"
        aria-label="Name or number"
        placeholder="Name or number"
        data-never-store=""
        value={edit @search}
      />
      if @shown.is_empty() {
        <p class="empty">
          if @search.is_blank() { "Nobody is {@group.name}." } else { "Nobody here matches that." }
        </p>
      }
      <ul class="queue">
        for candidate in @shown key candidate.student.id {
          <li>
            <a href="/contests/{id}/marking/{station_id}/{candidate.student.id}">
              <CandidateRow candidate={candidate} examiners={@queue.examiners}/>
            </a>
          </li>
        }
      </ul>
    </tabs.Panel>
  </div>
}

fn matches(candidate: Candidate, search: Str) -> Bool {
  search.to_int() == candidate.student.number
    or text_search.contains(candidate.student.name, search)
}

view CandidateRow(candidate: Candidate, examiners: Int) {
  <span class="bib">"{candidate.student.number}"</span>
  <span class="who">
    <b>{candidate.student.name}</b>
    if examiners > 1 {
      <small class="muted">"{candidate.mark_count} of {examiners} marked"</small>
    }
  </span>
  if candidate.my_sheet is some(sheet) {
    <SafetyBadge missed={sheet.missed_steps.size}/>
    <strong class="number">"{sheet.mark}"</strong>
  } else if candidate.is_marked and examiners == 1 {
    <small class="muted">"By a colleague"</small>
  }
  <Icon name={icons.chevron_right}/>
}
