@import "stet/look";

/* The blue of a nurse's scrubs. The build works out the other colors from it. */
@palette { color: #0b6aa8; gray: cool }

:root { --radius: 10px; --font-size: 15px }

/* Signing in */
.sign-in { width: min(100% - 2rem, 25rem); margin: 10vh auto 2rem; padding: 2rem }
.sign-in hgroup { display: grid; justify-items: center; gap: .5rem; text-align: center }
.sign-in button { width: 100% }
.sign-in-again .sign-in { width: 100%; margin: 0 }
.signed-out { visibility: hidden }
.sign-in-again { width: 26rem; border: 0; background: none; box-shadow: none }
.sign-in-again[open] { display: grid; gap: 1rem }
.sign-in-again > .row { order: -1 }
.sign-in-again::backdrop { background: var(--background) }
fieldset[name=code] { display: contents }

/* Shared pieces */
h1, h2, h3, .card { overflow-wrap: anywhere }
.emblem { display: grid; place-items: center; flex: none; width: 3rem; height: 3rem; border-radius: 50%; background: var(--selected); color: var(--primary-text) }
.emblem svg { width: 1.5rem; height: 1.5rem }
main > section { border-top: 1px solid var(--border); padding-top: 1.25rem }
.card.stack h3 { margin: 0 }
.refusal { margin-block: 3rem }
.pair { display: grid; grid-template-columns: 1fr 1fr; gap: 1rem }
.cards { display: grid; grid-template-columns: repeat(auto-fill, minmax(min(19rem, 100%), 1fr)); gap: 1rem; padding: 0; list-style: none }
.cards > li { --gap: .75rem; margin: 0; align-content: start }

/* A card whose link covers all of it */
.link-card { position: relative }
.link-card:hover { border-color: var(--primary) }
.link-card a { color: inherit; text-decoration: none }
.link-card a::after { content: ""; position: absolute; inset: 0 }

/* A contest's frame. The banner is the same in light and dark. */
.banner { display: grid; grid-template-columns: 1fr auto; align-items: start; gap: 1.25rem .5rem; margin-bottom: 0; padding: clamp(1rem, 3vw, 1.75rem); border-radius: calc(var(--radius) * 1.6); background: linear-gradient(115deg, #0a3d66, #0b6aa8); color: white; print-color-adjust: exact }
.banner hgroup p { color: #d5e9f8 }
.banner > button { background: #ffffff22; color: white }
.stages { grid-column: 1 / -1; display: grid; grid-template-columns: repeat(4, 1fr); gap: .4rem; margin: 0; padding: 0; list-style: none }
.stages li { margin: 0; padding-top: .4rem; border-top: 4px solid #ffffff33; color: #d5e9f8; font-size: clamp(.68rem, 2.8vw, .9rem); white-space: nowrap }
.stages li.reached { border-color: #7fe0d0 }
.stages li[aria-current] { color: white; font-weight: 600 }
.sections { display: flex; flex-wrap: wrap; gap: 0 .25rem; margin-block: .5rem 1.25rem; border-bottom: 1px solid var(--border) }
.sections a { padding: .6rem .85rem; border-bottom: 2px solid transparent; border-radius: 0; color: var(--muted-foreground); font-weight: 500; text-decoration: none; white-space: nowrap }
.sections a:hover { color: var(--foreground) }
.sections a[aria-current] { border-color: var(--primary); color: var(--primary-text) }
.prose { max-width: 46rem; white-space: pre-line }

.notice { display: flex; flex-wrap: wrap; align-items: center; gap: 1rem }
.notice > hgroup { flex: 1 1 14rem }

/* Stations */
.eyebrow { color: var(--primary-text); font-size: .8rem; font-weight: 600; letter-spacing: .05em; text-transform: uppercase }
.safety-steps { display: grid; gap: .4rem; padding: 0; list-style: none }
.safety-steps li { display: flex; gap: .5rem; margin: 0 }
.safety-steps svg { flex: none; width: 1.1rem; height: 1lh; color: var(--success) }

/* People in a contest */
.picker { display: grid; grid-template-columns: minmax(0, 1fr) auto; align-items: start; gap: .5rem }
.person { display: inline-flex; align-items: center; gap: .6rem }
.entries td.email { flex-basis: 100%; overflow-wrap: anywhere }
.person b { font-weight: 500 }
.student-number { flex: none; white-space: nowrap }
td .row:has(.tick) { padding-block: .35rem }
.tick { display: flex; align-items: center; gap: .5rem; padding: .3rem .7rem; border: 1px solid var(--border); border-radius: var(--radius); cursor: pointer }
.tick:has(:checked) { border-color: var(--primary); background: var(--selected) }

/* Things to do, and things that are done */
.checklist { display: grid; gap: .75rem; padding: 0; list-style: none }
.checklist li { display: flex; gap: .65rem; margin: 0 }
.checklist p { margin: 0 }
.checklist small { margin-inline-end: .75rem }
.checklist a { font-size: .875rem }
.checklist svg { flex: none; width: 1.3rem; height: 1lh; color: var(--muted-foreground) }
.checklist .done svg { color: var(--success) }
.checklist .done p { color: var(--muted-foreground) }

/* Marks and gaps */
.mark-form { display: flex; flex-flow: row wrap; align-items: end; gap: 1rem }
.mark-form > button { align-self: end; min-height: 3.25rem }
input.mark { width: 9rem; height: 3.25rem; font-size: 1.6rem; font-weight: 600; text-align: center }
.gap-track { position: relative; height: 1.5rem }
.gap-track::after { content: ""; position: absolute; inset: 0 auto 0 calc(50% - 1px); width: 2px; background: var(--foreground) }
.gap-track > div { position: absolute; inset-block: .3rem }
.gap-track .strict { right: 50%; border-radius: 4px 0 0 4px; background: var(--chart-1) }
.gap-track .generous { left: 50%; border-radius: 0 4px 4px 0; background: var(--warning-mark) }

/* An examiner's queue and mark sheet, sized for a thumb */
.clipboard { width: min(100%, 36rem); margin-inline: auto }
.clipboard form > .primary { width: 100%; min-height: 3rem }
.back { display: inline-flex; align-items: center; gap: .4rem; width: fit-content; text-decoration: none }
.back svg, :is(.queue, .unsaved) a > svg { flex: none; width: 1.1rem }
.queue, .unsaved ul { display: grid; gap: .5rem; padding: 0; list-style: none }
:is(.queue, .unsaved) li { margin: 0 }
:is(.queue, .unsaved) a { display: flex; align-items: center; gap: .75rem; padding: .65rem .8rem; border: 1px solid var(--border); border-radius: var(--radius); background: var(--card); color: inherit; text-decoration: none }
:is(.queue, .unsaved) a:hover { border-color: var(--primary) }
:is(.queue, .unsaved) .who { display: grid; flex: 1 }
:is(.queue, .unsaved) b { font-weight: 500; overflow-wrap: anywhere }
.bib { display: inline-grid; place-items: center; min-width: 2.2rem; height: 2.2rem; border-radius: 8px; background: var(--selected); color: var(--primary-text); font-weight: 600 }
.missed-steps { display: grid; gap: .5rem }
.missed-steps .tick { width: 100%; min-height: 3rem }
.missed-steps .tick:has(:checked) { border-color: var(--destructive); background: var(--destructive-soft) }
.missed-steps .tick:has(:checked)::after { content: "Missed" / ""; flex: none; margin-inline-start: auto; color: var(--destructive); font-weight: 600 }

/* Striking out a mark */
.grounds { display: grid; gap: .5rem }
.grounds .tick { width: 100%; padding-block: .6rem }
.grounds small { display: block }

/* Places */
.placing { display: flex; align-items: center; gap: .4rem }
.placing small { margin: 0 }
.place { display: inline-grid; place-items: center; flex: none; min-width: 1.9rem; height: 1.9rem; border-radius: 1rem; background: var(--secondary); font-weight: 600 }
.place-1 { background: #f5cf5b; color: #42300a }
.place-2 { background: #cdd5de; color: #26303b }
.place-3 { background: #e8b48a; color: #47230a }
.standings :is(th, td):first-child { text-align: start }
.standings th:first-child button { flex-direction: row; justify-content: start }
.standings .earlier { display: block; margin-block: .25rem }
.alerts { display: flex; flex-wrap: wrap; align-items: center; gap: .25rem }
.standings .alerts { margin-block: .25rem }
.standings .wide-only .alerts { justify-content: end }
.standings tr:has(.badge.danger) { --row-background: color-mix(in srgb, var(--destructive-soft) 45%, var(--background)) }

/* One station's score */
.spread { display: flex; align-items: center; justify-content: space-between; gap: .75rem }
.sum { display: grid; grid-template-columns: repeat(3, 1fr); gap: .5rem; text-align: center }
.sum > div { display: block; padding-block: .5rem; border-radius: var(--radius); background: var(--muted) }
.sum > div:last-child { background: var(--selected); color: var(--primary-text) }
.sum dt { color: var(--muted-foreground); font-size: .8rem }
.sum dd { margin: 0; font-size: clamp(1.1rem, 5.5vw, 1.35rem); font-weight: 600; white-space: nowrap }
.stats .out-of { display: inline-block; color: var(--muted-foreground); font-size: 1rem; font-weight: 500 }
.marks { display: contents; list-style: none }
.marks > li { margin: 0 }
.sheet { --gap: .5rem; padding-top: .75rem; border-top: 1px solid var(--border) }
.card blockquote { margin: 0; padding-inline-start: .75rem; border-inline-start: 3px solid var(--primary); color: var(--foreground) }
.safety-steps.missed, .safety-steps.missed svg { color: var(--destructive) }
.podium li { display: flex; align-items: center; gap: 1rem; font-size: 1.1rem }
.podium .place { width: 3rem; height: 3rem; border-radius: 50%; font-size: 1rem }
.prizes > li { --gap: .35rem }
.prizes p { margin: 0; font-size: 1.1rem }
