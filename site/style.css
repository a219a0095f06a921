@import "stet/look";

/* Black ink on paper. The one color is a proofreader's red, and it always means a cut or an overrun. */
@palette { color: #a8231a; gray: warm; buttons: ink }

:root {
  --radius: 2px;
  --font-serif: "Times New Roman", "Liberation Serif", Tinos, Times, serif;
  --font-heading: var(--font-serif);
}

h1 { font-size: 2.25rem; font-weight: 400; letter-spacing: -0.01em }
h2 { font-size: 1.375rem; font-weight: 400 }
.brand { font: 700 1.375rem var(--font-serif) }
.account { color: inherit; text-decoration: none }

.sign-in { width: 100%; max-width: 24rem; margin-inline: auto }
.signed-out { visibility: hidden }
.sign-in-again { width: 26rem; border: 0; background: none; box-shadow: none }
.sign-in-again[open] { display: grid; gap: 1rem }
.sign-in-again > .row { order: -1 }
.sign-in-again::backdrop { background: var(--background) }
fieldset[name=code] { display: contents }
