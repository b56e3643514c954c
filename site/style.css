@import "stet/look";

@palette { color: #b83a3f; gray: warm }

:root {
  --radius: 12px;
  --font-size: 15px;
  --font-heading: "Iowan Old Style", "Palatino Linotype", Palatino, Georgia, "Liberation Serif", serif;
  --background: light-dark(#fbf6ec, #141110);

  /* The colors of saekdong, the striped silk of a baby's sleeves. */
  --red: #cf4a4e;
  --blue: #4a7fc4;
  --yellow: #e2a92f;
  --green: #3f9a7b;
  --purple: #936bbb;
  --pink: #e88bab;
}

html, body { background: var(--background) }

body::before {
  content: "";
  display: block;
  height: 8px;
  background: repeating-linear-gradient(90deg,
    var(--red) 0 40px, var(--yellow) 0 80px, var(--green) 0 120px, #fffaf0 0 160px,
    var(--pink) 0 200px, var(--blue) 0 240px, var(--purple) 0 280px);
}

h2 { font-size: 1.6rem; line-height: 1.15; letter-spacing: -0.01em }
h3 { font-size: 1.2rem }
h2, h3 { font-family: var(--font-heading) }
h1, h2, h3, p, li { margin-block: 0; overflow-wrap: anywhere }

.eyebrow {
  color: var(--primary-text);
  font-size: 0.75rem;
  font-weight: 700;
  letter-spacing: 0.08em;
  text-transform: uppercase;
}

.bare { list-style: none; margin: 0; padding: 0 }

/* A circle has the same color everywhere. The first is for people who are in no circle. */
[data-color] { --color: light-dark(#75655a, #b5a497) }
[data-color="1"] { --color: var(--blue) }
[data-color="2"] { --color: var(--red) }
[data-color="3"] { --color: var(--yellow) }
[data-color="4"] { --color: var(--green) }
[data-color="5"] { --color: var(--purple) }
[data-color="6"] { --color: var(--pink) }
[data-color="7"] { --color: #e2793a }
[data-color="8"] { --color: #45b2c4 }

.section-header { display: flex; flex-wrap: wrap; align-items: center; gap: 0.6rem }
.section-header hgroup { flex: 1 1 14rem }
.hint { padding: 1.25rem; border: 1px dashed var(--input); border-radius: var(--radius); color: var(--muted-foreground) }
