@import "stet/look";

/* The build works out the page's colors from this one, which is the lake's. */
@palette { color: #0b6b80 }

/* The app is read on phones, outdoors, so its text is on the large side. */
:root { --font-size: 15px; --radius: 10px }

/* The top bar, and a phone's bottom bar, are deep water. */
.shell > header.dark, .shell > header.dark > nav { background: #07485a }
.shell > header nav a { color: #c6dde3 }
.shell > header nav a:hover, .shell > header nav a[aria-current] { color: white; background: #ffffff1f }
.shell > header nav a[aria-current] svg { color: #f2c961 }
@media print { .shell > header.dark { display: none } }

/* Signing in */
.sign-in { width: 100%; max-width: 24rem; margin-inline: auto }
.signed-out { visibility: hidden }
.sign-in-again { width: 26rem; border: 0; background: none; box-shadow: none }
.sign-in-again[open] { display: grid; gap: 1rem }
.sign-in-again > .row { order: -1 }
.sign-in-again::backdrop { background: var(--background) }
fieldset[name=code] { display: contents }

.welcome { display: grid; gap: 2rem; align-items: center; min-height: 100dvh; max-width: none; padding: 0 0 2rem }
.welcome .sign-in { width: calc(100% - 2rem) }
.pitch { display: grid; gap: 1.25rem; align-content: center; align-self: stretch; padding: clamp(1.5rem, 6vw, 6rem); color: white; background: linear-gradient(#0d7c92, #063e4f) }
.pitch h1 { font-size: clamp(1.8rem, 4vw, 3rem); line-height: 1.1; color: inherit }
.pitch p { max-width: 32rem; font-size: 1.1rem }
.pitch ol { display: grid; gap: .4rem; padding-inline-start: 1.25rem; list-style: decimal }
.school { display: flex; gap: 1rem; align-items: center; color: #f2c961 }
.school svg { width: 1em; height: 1em }
@media (min-width: 56rem) { .welcome { grid-template-columns: 6fr 5fr; padding: 0 } }

/* Parts that several screens use */
.account-link { display: flex; gap: .5rem; align-items: center; margin-inline-start: auto; color: inherit; text-decoration: none }
.short-form { max-width: 32rem }
.hint { display: block; margin-top: .25rem; color: var(--muted-foreground) }
.pellet { white-space: nowrap }
.pellet-dot { display: inline-grid; place-items: center; width: 18px; margin-inline-end: .3rem; vertical-align: middle; translate: 0 -.06em }
.pellet-dot > span { aspect-ratio: 1; border-radius: 50%; print-color-adjust: exact }
.sack-list { display: inline-flex; flex-wrap: wrap; gap: 0 1.5em }
.sack-list > span { white-space: nowrap }
section > .on-hand { font-size: 1.25rem; font-weight: 600 }
.badge.quiet { background: none; box-shadow: none; border-color: transparent; color: var(--muted-foreground) }
.stats.compact { grid-template-columns: repeat(auto-fit, minmax(clamp(6.3rem, 13vw, 9.5rem), 1fr)); column-gap: clamp(.75rem, 2vw, 2rem) }
.stats.compact dt + dd { font-size: clamp(1.15rem, 2.4vw, 1.9rem) }
.stages-table th, .stages-table th * { white-space: normal }
.steps { display: grid; gap: .75rem; padding-inline-start: 1.25rem; list-style: decimal }

/* The loading list. Its rows keep their height when they're marked, so none moves under a finger. */
.mark-buttons { display: flex; gap: .5rem; justify-content: end; align-items: center; min-height: 2.5rem }
.loading-list .sack-list { display: grid }
@media print {
  .screen-only, .loading-list tr > :last-child { display: none !important }
}
