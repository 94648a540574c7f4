@import "stet/look";

/* The blue of a coated lens, on warm paper. Amber and red are kept for time that's running out. */
@palette { color: #1d5a85; gray: warm }

:root {
  --font-heading: "Iowan Old Style", "Palatino Linotype", Palatino, Charter, Georgia, serif;
  --font-size: 15px;
  --brass: #d9b36c;
  --deep-blue: #0e2c42;
}

/* Anything that people write may have a word that's wider than a phone. */
body { overflow-wrap: anywhere }
.tick, .toll, .count { overflow-wrap: normal }

h1 { font-size: 1.85rem }
dialog.roomy { width: 42rem }
.reading { max-width: 44rem }

.card.stack > * { margin-block: 0 }

/* The frame */
.shell > header {
  --sidebar: var(--deep-blue);
  --accent: #1f4866;
  --secondary: #183c57;
  --muted-foreground: #b4c7d6;
  --primary-text: var(--brass);
  background: var(--deep-blue);
}
.shell > header nav { background: var(--deep-blue) }
.shell > header nav [aria-current] svg { color: var(--brass) }
.shell > main > :is(.stats, .chart, .departures, .group, .with-aside, .stats + *) { margin-top: 1.75rem }
.brand { font-family: var(--font-heading); line-height: 1.15; white-space: normal }
.brand svg { flex: none; color: var(--deep-blue); background: var(--brass) }
nav .count {
  min-width: 1.4rem;
  margin-inline-start: auto;
  padding-inline: 0.35rem;
  border-radius: 1rem;
  background: var(--brass);
  color: var(--deep-blue);
  font-size: 0.8rem;
  font-weight: 700;
  line-height: 1.4rem;
  text-align: center;
}
.whoami { flex-wrap: nowrap; justify-content: space-between; --gap: 0.25rem }
.whoami > a { display: flex; align-items: center; gap: 0.6rem; min-width: 0; color: inherit; text-decoration: none }
.whoami span { line-height: 1.25 }
.whoami small, .person small, .two-lines small { display: block; color: var(--muted-foreground) }

@media (max-width: 48rem) {
  .shell > header nav a { position: relative }
  nav .count { position: absolute; inset: 0.1rem auto auto 56%; scale: 0.85 }
  .shell > main > :is(.stats, .chart, .stats + *) { margin-top: 1rem }
  .stats { gap: 0.5rem 1rem }
  .stats dt + dd { font-size: 1.35rem }
  .stats + .row > .end { margin-inline-start: 0 }
  .newcomers li > div { flex-basis: 100% }
}

.person { display: flex; align-items: center; gap: 0.7rem }
.person .badge { margin-inline-start: 0.5rem }

td.wraps, .wraps > * { white-space: normal }
.row-link { font-weight: 600 }
.row-actions { flex-wrap: nowrap; --gap: 0.25rem }
.hinted { display: grid; gap: 0.35rem }
.hinted > small { color: var(--muted-foreground) }
.hinted > .link { justify-self: start }

/* Time that's left */
.badge.deadline { flex: none; white-space: nowrap }
.badge.stranded { background: var(--foreground); color: var(--background) }
.holders { display: grid; gap: 0.6rem; margin: 0; padding: 0; list-style: none; line-height: 1.3 }
.holders .badge { margin: 0.15rem 0 0 }
.alert.invitees { display: grid; gap: 0.25rem }

.skills { display: grid; grid-template-columns: repeat(auto-fill, minmax(min(100%, 19rem), 1fr)); gap: 1rem }
.skill { display: flex; flex-direction: column }
.skill > header, .cover > header { flex-wrap: nowrap; justify-content: space-between }
.card.skill > footer { margin-top: auto }

.tone-danger { --tone: var(--destructive) }
.tone-warning { --tone: var(--warning-mark) }
.tone-calm { --tone: var(--chart-1) }
.tone-success { --tone: var(--success-mark) }
.tone-harmless { --tone: var(--input) }
.tone-stranded { --tone: var(--foreground) }

/* Lists of questions */
.questions { display: grid; gap: 0.5rem; padding: 0; list-style: none }
.questions > li {
  position: relative;
  display: flex;
  flex-wrap: wrap;
  align-items: center;
  gap: 0.4rem 0.5rem;
  margin: 0;
  padding: 0.75rem 1rem;
  border: 1px solid var(--border);
  border-inline-start: 4px solid var(--tone, var(--border));
  border-radius: var(--radius);
  background: var(--card);
}
.questions > li:hover { background: var(--muted) }
.questions > li > div { flex: 1 1 20rem; min-width: 0 }
.questions a { color: inherit; font-size: 1.05rem; font-weight: 600; text-decoration: none }
.questions a::after { content: ""; position: absolute; inset: 0 }
.questions b { color: var(--foreground); font-weight: 600; white-space: nowrap }
.questions .deadline { justify-content: center; min-width: 7rem; margin-inline-start: 0.5rem }
.group { --gap: 0.6rem }
.questions small { display: block; color: var(--muted-foreground) }

.first-steps svg { flex: none; color: var(--muted-foreground) }
.first-steps .done svg { color: var(--success) }

/* A dashed edge marks a timeline that's only supposed. */
.what-if { padding: 0.6rem 1rem; border: 2px dashed transparent; border-radius: var(--radius); background: var(--muted); --gap: 0.6rem }
.what-if label { display: flex; align-items: center; gap: 0.6rem; white-space: nowrap }
.what-if :is(select, input) { width: auto; max-width: 14rem }
.what-if.supposing { border-color: var(--brass) }

/* The timeline's entries hang off one line. */
.departures { display: grid; gap: 0; padding: 0; list-style: none }
.departures > li {
  position: relative;
  margin: 0 0 0 0.45rem;
  padding: 0 0 2rem 1.6rem;
  border-inline-start: 2px solid var(--border);
  scroll-margin-top: 4rem;
  --gap: 0.7rem;
}
.departures > li:last-child { border-color: transparent }
.departures > li::before {
  content: "";
  position: absolute;
  inset: 0.25rem auto auto calc(-0.5rem - 1px);
  width: 1rem;
  height: 1rem;
  border: 3px solid var(--tone);
  border-radius: 50%;
  background: var(--background);
}
.handovers { display: grid; gap: 0.4rem; margin: 0; padding: 0; list-style: none }
.handovers > li { margin: 0 }

/* One question */
.with-aside { display: grid; grid-template-columns: minmax(0, 1fr) 19rem; gap: 2rem; align-items: start }
.with-aside textarea { min-height: 5.5rem }
.prose { white-space: pre-wrap; font-size: 1.05rem; line-height: 1.55 }
.feel { padding: 0.7rem 1rem; border-inline-start: 3px solid var(--brass); background: var(--muted) }
.feel small { color: var(--muted-foreground); font-weight: 600 }
.feel .prose { font-family: var(--font-heading); font-style: italic }
.offer { display: flex; align-items: center; gap: 0.5rem; color: var(--primary-text) }
.answer.accepted { border-color: var(--success-mark); box-shadow: 0 0 0 1px var(--success-mark) }
.byline, .outcomes { column-gap: 1.25rem }
.bench { padding-top: 1rem; border-top: 1px dashed var(--border); --gap: 0.6rem }
.bench h3 { display: flex; align-items: center; gap: 0.5rem; font-size: 1rem }
.trials { display: grid; gap: 0.6rem; margin: 0; padding: 0; list-style: none }
.trials .status { margin-inline-end: 0.6rem; vertical-align: baseline }
.trials p { margin-inline-start: 0.95rem; white-space: pre-wrap }
.remarks, .skill-lessons { margin-top: 0.75rem; --gap: 0.75rem }
.remark { align-items: start }

@media (max-width: 68rem) {
  .with-aside { grid-template-columns: minmax(0, 1fr) }
}

/* Lessons */
.lessons { display: grid; gap: 0.5rem; max-width: 50rem; margin: 0; padding: 0; list-style: none }
.lesson {
  margin: 0;
  padding: 0.75rem 1rem;
  border: 1px solid var(--border);
  border-inline-start-width: 4px;
  border-radius: var(--radius);
  background: var(--card);
  --gap: 0.5rem;
}
.lesson.own { border-inline-start-color: var(--primary-text) }
.lesson.cancelled { background: none; border-style: dashed; border-inline-start-style: solid }
.lesson.cancelled hgroup > * { color: var(--muted-foreground); text-decoration: line-through }
.lesson > header { align-items: start }
.lesson hgroup { flex: 1 1 16rem }
.lesson h3 { font-size: 1.05rem }
.lesson .when { color: var(--foreground) }
.lesson:has(.moved) .when { font-size: 1.1rem; font-weight: 700 }
.lesson .moved { font-size: 0.9rem }
.lesson .moved > span { font-weight: 600 }
.lesson .note { white-space: pre-wrap }
.lesson .learners { flex: 1 1 10rem }
.lesson .learners > p { margin: 0 }
.pupils h3 { color: var(--muted-foreground); font: 600 0.85rem var(--font-sans) }
.pupils ul { margin: 0.25rem 0 0; padding: 0; list-style: none }
.pairs { display: grid; grid-template-columns: repeat(2, minmax(0, 1fr)); gap: 1rem }

/* A teacher's two buttons stay side by side. */
@media (max-width: 48rem) {
  .lesson .learners:has(+ button + button) { flex-basis: 100% }
}

/* The handbook */
search.row, .handbook { max-width: 50rem }
search.row > input { flex: 1 1 12rem; width: auto }
search.row > select { width: auto; max-width: 100% }
.handbook > h2 { margin-top: 1rem; font: 600 1.4rem var(--font-heading) }
.entry { break-inside: avoid; --gap: 0.7rem }
.entry h3 { font-size: 1.1rem }
.entry h3 a:not(:hover) { color: inherit; text-decoration: none }
.credit { display: flex; gap: 0.5rem; font-size: 0.9rem }
.credit svg { flex: none; margin-top: 0.15rem; color: var(--success) }

@media print {
  search.row { display: none }
}

/* Signing in. The rings are Newton's, as they show under a test plate. */
.doorway { display: grid; grid-template-columns: 1fr 1fr; min-height: 100dvh }
.doorway > aside {
  display: grid;
  align-content: start;
  gap: 1rem;
  padding: clamp(1.5rem, 5vw, 4.5rem);
  color: #e9f0f5;
  font-size: 1.1rem;
  background:
    radial-gradient(circle at 78% 92%, transparent 0, var(--deep-blue) 30rem),
    repeating-radial-gradient(circle at 78% 92%, var(--deep-blue) 0, #2f7fb0 1.1rem, #d9b36c 1.7rem, var(--deep-blue) 2.6rem);
}
.doorway > aside p { max-width: 26rem }
.doorway > main { align-self: center; justify-self: center; width: min(100%, 27rem); padding: 1.5rem }
.wordmark { display: flex; align-items: center; gap: 0.6rem; color: var(--brass); font-weight: 600 }
.motto { margin-top: 8vh; font: 600 clamp(1.7rem, 3.6vw, 3rem) / 1.1 var(--font-heading) }

.sign-in { width: 100%; max-width: 24rem; margin-inline: auto }
.signed-out { visibility: hidden }
.sign-in-again { width: 26rem; border: 0; background: none; box-shadow: none }
.sign-in-again[open] { display: grid; gap: 1rem }
.sign-in-again > .row { order: -1 }
.sign-in-again::backdrop { background: var(--background) }
fieldset[name=code] { display: contents }

@media (max-width: 48rem) {
  .doorway { grid-template: auto 1fr / 1fr }
  .doorway > aside { background: var(--deep-blue) }
  .doorway > main { align-self: start }
  .motto { margin-top: 0 }
}
