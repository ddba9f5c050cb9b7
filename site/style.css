@import "stet/look";

/* The blue of a nurse's scrubs. The build works out the other colors from it. */
@palette { color: #0b6aa8; gray: cool }

:root { --radius: 10px; --font-size: 15px }

/* Signing in */
.sign-in { width: min(100% - 2rem, 25rem); margin: 10vh auto 2rem; padding: 2rem }
.sign-in hgroup { display: grid; justify-items: center; gap: .5rem; text-align: center }
.sign-in-again .sign-in { width: 100%; margin: 0 }
.signed-out { visibility: hidden }
.sign-in-again { width: 26rem; border: 0; background: none; box-shadow: none }
.sign-in-again[open] { display: grid; gap: 1rem }
.sign-in-again > .row { order: -1 }
.sign-in-again::backdrop { background: var(--background) }
fieldset[name=code] { display: contents }

/* Shared pieces */
h1, h2, h3, .card { overflow-wrap: anywhere }
.emblem { display: grid; place-items: center; flex: none; width: 3rem; height: 3rem; border-radius: 50%; background: var(--selected); color: var(--primary-text) }
.emblem svg { width: 1.5rem; height: 1.5rem }
.refusal { margin-block: 3rem }
.pair { display: grid; grid-template-columns: 1fr 1fr; gap: 1rem }
.cards { display: grid; grid-template-columns: repeat(auto-fill, minmax(min(19rem, 100%), 1fr)); gap: 1rem; padding: 0; list-style: none }
.cards > li { margin: 0; align-content: start }

/* The list of contests. Each card's link covers the whole card. */
.contest-card { position: relative }
.contest-card:hover { border-color: var(--primary) }
.contest-card a { color: inherit; text-decoration: none }
.contest-card a::after { content: ""; position: absolute; inset: 0 }
