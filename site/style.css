@import "stet/look";

@palette { color: #27548a; gray: warm }

:root {
  --font-size: 15px;
  --font-heading: "Iowan Old Style", Charter, "Bitstream Charter", Georgia, serif;
}

/* The morning's line is the wider, so it still shows where the afternoon's runs on top of it. */
.morning { --series: light-dark(#b85400, #f5a652); --line-width: 3.5px }
.afternoon { --series: light-dark(#27609f, #82b6f2); --line-width: 2px }

.pair { display: grid; grid-template-columns: 1fr 1fr; align-items: start; gap: 0.75rem }

/* The narrowest phones have no room for two summaries side by side. */
@media (max-width: 22rem) {
  .pair:has(.summary) { grid-template-columns: 1fr }
}

hgroup { overflow-wrap: anywhere }
.unbroken { white-space: nowrap }
.account-name { max-width: 10rem; overflow: hidden; text-overflow: ellipsis }
.one-form { --gap: 1.25rem; width: 100%; max-width: 34rem; margin-inline: auto }

.sign-in { width: 100%; max-width: 24rem; margin-inline: auto }
.signed-out { visibility: hidden }
.sign-in-again { width: 26rem; border: 0; background: none; box-shadow: none }
.sign-in-again[open] { display: grid; gap: 1rem }
.sign-in-again > .row { order: -1 }
.sign-in-again::backdrop { background: var(--background) }
fieldset[name=code] { display: contents }
