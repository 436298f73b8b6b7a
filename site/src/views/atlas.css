.atlas { max-width: 78rem; margin: 0 auto; padding: clamp(0.9rem, 3vw, 2.5rem); border: 8px double var(--faded); outline: 10px solid var(--paper); background: var(--paper); color: var(--ink) }
.opening { display: grid; grid-template-columns: 2fr 3fr; gap: 2rem; align-items: center }

.title-page { display: grid; gap: 1.2rem; text-align: center }
h1 { outline: 0; font-size: clamp(3.2rem, 6.5vw, 5rem); line-height: 1.05; letter-spacing: 0.12em; text-transform: uppercase; color: #8c2a1b }
h1 small { display: block; font-size: 1.05rem; line-height: 1.6; letter-spacing: 0.2em; color: var(--ink) }
.subtitle, .dedication { font-style: italic; line-height: 1.35; color: var(--faded); text-wrap: balance }
.verdict { padding: 1rem 0; border-block: 3px double var(--faded); font-size: 1.5rem; font-weight: bold; line-height: 1.25; text-wrap: balance }
.admission { font-size: 1.1rem; line-height: 1.3; text-wrap: balance }
.admission + .admission { margin-top: -0.9rem }
.actions { display: flex; flex-wrap: wrap; justify-content: center; gap: 0.5rem }

.part { display: flex; align-items: center; gap: 1rem; margin: 2.5rem 0 1.25rem; font-size: 1.3rem; letter-spacing: 0.2em; text-align: center; text-transform: uppercase }
.part::before, .part::after { content: ""; flex: 1; border-top: 3px double var(--faded) }

.plates { display: grid; grid-template-columns: repeat(auto-fill, minmax(min(19rem, 100%), 1fr)); gap: 2rem 1.5rem }
.plate { margin: 0; break-inside: avoid }
figcaption { margin: 0.3rem 0.75rem 0; font-size: 0.95rem; line-height: 1.3; text-align: center; color: var(--ink) }
h3 { font-size: 1.2rem }
h3 small { display: block; font-size: 0.75rem; letter-spacing: 0.2em; text-transform: uppercase; color: var(--faded) }
figcaption p { margin-top: 0.25rem; font-style: italic; text-wrap: balance }
.hauls { display: flex; justify-content: center; gap: 1.25rem; font-size: 0.85rem; font-style: normal }
.hauls b { color: var(--nation) }

@media (max-width: 820px) {
  .opening { grid-template-columns: minmax(0, 1fr) }
}
