@import "stet/look";

@palette { color: #14568c; gray: cool }

.gangway { display: grid; gap: 1.5rem; max-width: 26rem; margin: 0 auto; padding: 12dvh 1rem 2rem }
.gangway > hgroup { text-align: center }
.gangway .wordmark { display: flex; gap: .5rem; align-items: center; justify-content: center; color: var(--primary-text); font-size: 1.9rem; font-weight: 700 }
.me { color: inherit; text-decoration: none }

.sign-in { width: 100%; max-width: 24rem; margin-inline: auto }
.signed-out { visibility: hidden }
.sign-in-again { width: 26rem; border: 0; background: none; box-shadow: none }
.sign-in-again[open] { display: grid; gap: 1rem }
.sign-in-again > .row { order: -1 }
.sign-in-again::backdrop { background: var(--background) }
fieldset[name=code] { display: contents }
